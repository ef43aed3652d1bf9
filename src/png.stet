// Writes PNG files. Screens and heat maps are mostly flat, so the only compression is to turn flat
// areas into zeros, and shorten runs of one byte.
import crc
import cursor/low_bits
import ./color { Pixel }

const signature: [u8; 8] = [0x89, 'P', 'N', 'G', '\r', '\n', 0x1a, '\n']

pub fn encode(width: Int, height: Int, pixels: [Pixel]) -> List<u8> {
  require width > 0, height > 0, pixels.size == width * height

  var header = List<u8>()
  header.put_be32(u32(width))
  header.put_be32(u32(height))
  header.extend([8, 2, 0, 0, 0])  // 8 bits each of red, green and blue, with no interlacing

  var file = signature.list()
  add_chunk(edit file, "IHDR", header)
  add_chunk(edit file, "IDAT", compressed_rows(width, height, pixels))
  add_chunk(edit file, "IEND", [])
  file
}

fn add_chunk(edit file: List<u8>, name: Str, contents: [u8]) {
  file.put_be32(u32(contents.size))
  file.extend(name)
  file.extend(contents)
  file.put_be32(crc.crc32(crc.crc32(0, name), contents))
}

// Returns a zlib stream (RFC 1950) of one deflate block with the fixed codes (RFC 1951).
fn compressed_rows(width: Int, height: Int, pixels: [Pixel]) -> List<u8> {
  var bits = low_bits.Writer.append_to([0x78, 0x01]), checksum = Adler32 {}
  bits.put(0b011, 3)  // the last block, with the fixed codes
  var differences = List.filled(1 + 3 * width, u8(0))
  for y in 0..height {
    row = pixels.chunk(y, width)
    if y > 0 and row == pixels.chunk(y - 1, width) {
      differences.fill(0)
      differences[0] = filter_up
    } else {
      differences[0] = filter_left
      subtract_left_neighbors(row, edit differences[1..])
    }

    checksum.add(differences)
    put_runs(edit bits, differences)
  }

  put_symbol(edit bits, end_of_block)
  var stream = bits.finish()
  stream.put_be32(u32((checksum.high << 16) | checksum.low))
  stream
}

// A row's first byte says which neighbor has been subtracted from each of its pixels.
const filter_left: u8 = 1
const filter_up: u8 = 2

fn subtract_left_neighbors(row: [Pixel], edit differences: [u8]) {
  var left: Pixel = 0
  for x, pixel in row {
    differences[3 * x] = u8.wrap(pixel >> 16) -% u8.wrap(left >> 16)
    differences[3 * x + 1] = u8.wrap(pixel >> 8) -% u8.wrap(left >> 8)
    differences[3 * x + 2] = u8.wrap(pixel) -% u8.wrap(left)
    left = pixel
  }
}

type Adler32 { low: Int = 1, high: Int = 0 }

// A row is short enough that its sums can't overflow before they're reduced.
fn Adler32.add(edit self, row: [u8]) {
  for byte in row {
    @low += byte
    @high += @low
  }

  @low %= 65_521
  @high %= 65_521
}

const end_of_block = 256
const min_repeats = 3
const max_repeats = 257  // Deflate allows one more, but that has a code of its own.

fn put_runs(edit bits: low_bits.Writer, bytes: [u8]) {
  var at = 0
  while at < bytes.size {
    byte = bytes[at]
    put_symbol(edit bits, byte)
    at += 1

    following = bytes[at..].first_items(max_repeats)
    repeats = following.find_where(other => other != byte) else following.size
    if repeats >= min_repeats {
      put_repeats(edit bits, repeats)
      at += repeats
    }
  }
}

// A length is a symbol for its top three bits, and then its other bits as they are.
fn put_repeats(edit bits: low_bits.Writer, repeats: Int) {
  length = repeats - min_repeats
  extra_bits = max(u64(length).bit_width() - 3, 0)
  put_symbol(edit bits, 257 + 4 * extra_bits + (length >> extra_bits))
  bits.put(length % (1 << extra_bits), extra_bits)
  bits.put(0, 5)  // The distance is one byte.
}

fn put_symbol(edit bits: low_bits.Writer, symbol: Int) {
  (code, size) = match symbol {
    0..=143 => (0x30 + symbol, 8)
    144..=255 => (0x190 + symbol - 144, 9)
    256..=279 => (symbol - 256, 7)
    else => (0xc0 + symbol - 280, 8)
  }

  // Unlike deflate's other fields, a code begins with its highest bit.
  bits.put(u16(code).reverse_bits() >> (16 - size), size)
}
