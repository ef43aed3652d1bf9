// A bit for each pixel, worked on 64 pixels at a time.
import ./geometry { Point, Rect, nowhere }

// Each row begins a new word, and the lowest bit of a word is its leftmost pixel.
pub type Bitmap { pub readonly bounds: Rect, words_per_row: Size, words: List<u64> }
  claim @bounds.left == 0 and @bounds.top == 0 and @bounds.right <= 64 * @words_per_row

pub spec fn Bitmap.is_set(self, x: Int, y: Int) -> Bool {
  opaque
  has_bit(@word(y, x.floor_div(64)), x.floor_mod(64))
}

pub spec fn Bitmap.is_all_set(self, area: Rect) -> Bool {
  every x: Int, y: Int {
    if area.covers(x, y) { @is_set(x, y) }
  }
}

spec fn Bitmap.word(self, row: Int, word: Int) -> u64 {
  opaque
  if 0 <= word < @words_per_row { @words.get(row * @words_per_row + word) else 0 } else { 0 }
}

const all_bits = u64.max_value()

pub fn Bitmap.new(width: Size, height: Size) -> Bitmap {
  claim result.bounds == Rect.at(0, 0, width, height)
  claim every x: Int, y: Int { not result.is_set(x, y) }

  words_per_row = width.ceil_div(64)
  words = List.filled(words_per_row * height, u64(0))
  Bitmap { bounds: Rect.at(0, 0, width, height), words_per_row, words }
}

pub fn Bitmap.of(width: Size, height: Size, is_set: fn(Int, Int) -> Bool) -> Bitmap {
  claim result.bounds == Rect.at(0, 0, width, height)
  claim every y in 0..height, x in 0..width { result.is_set(x, y) == is_set(x, y) }

  var bitmap = Bitmap.new(width, height)
  for row in 0..height {
    for column in 0..width {
      invariant every x in 0..column { bitmap.is_set(x, row) == is_set(x, row) }

      word = column >> 6
      bits = if is_set(column, row) { all_bits } else { 0 }
      bitmap.put(row, word, columns_mask(word, column, column + 1), bits)
    }
  }

  bitmap
}

pub fn Bitmap.has(self, x: Int, y: Int) -> Bool {
  require @bounds.has(x, y)
  claim result == @is_set(x, y)

  ((@get(y, x >> 6) >> (x & 63)) & 1) == 1
}

pub simd fn Bitmap.set(edit self, area: Rect) {
  require area.is_inside(@bounds)
  claim @bounds == old @bounds
  claim every x: Int, y: Int {
    @is_set(x, y) == (area.covers(x, y) or (old self).is_set(x, y))
  }

  each_word(area, (row, word, mask) => {
    invariant every x: Int, y: Int {
      @is_set(x, y) == (is_done(area, row, word, x, y) or (old self).is_set(x, y))
    }

    @put(row, word, mask, all_bits)
  })
}

pub simd fn Bitmap.clear(edit self, area: Rect) {
  require area.is_inside(@bounds)
  claim @bounds == old @bounds
  claim every x: Int, y: Int {
    @is_set(x, y) == (not area.covers(x, y) and (old self).is_set(x, y))
  }

  each_word(area, (row, word, mask) => {
    invariant every x: Int, y: Int {
      @is_set(x, y) == (not is_done(area, row, word, x, y) and (old self).is_set(x, y))
    }

    @put(row, word, mask, 0)
  })
}

// Makes an area the same as it is in another bitmap.
pub simd fn Bitmap.copy_from(edit self, other: Bitmap, area: Rect) {
  require area.is_inside(@bounds), area.is_inside(other.bounds)
  claim @bounds == old @bounds
  claim every x: Int, y: Int {
    @is_set(x, y) == if area.covers(x, y) { other.is_set(x, y) } else { (old self).is_set(x, y) }
  }

  each_word(area, (row, word, mask) => {
    invariant every x: Int, y: Int {
      @is_set(x, y)
        == if is_done(area, row, word, x, y) { other.is_set(x, y) } else { (old self).is_set(x, y) }
    }

    @put(row, word, mask, other.get(row, word))
  })
}

// Sets each pixel of an area that is set in `source`, where it's found by adding `offset`.
pub fn Bitmap.add_from(edit self, source: Bitmap, area: Rect, offset: Point) {
  require area.is_inside(@bounds), area.moved(offset).is_inside(source.bounds)
  claim @bounds == old @bounds
  claim every x: Int, y: Int {
    @is_set(x, y)
      == ((old self).is_set(x, y)
        or (area.covers(x, y) and source.is_set(x + offset.x, y + offset.y)))
  }

  each_word(area, (row, word, mask) => {
    invariant every x: Int, y: Int {
      @is_set(x, y)
        == ((old self).is_set(x, y)
          or (is_done(area, row, word, x, y) and source.is_set(x + offset.x, y + offset.y)))
    }

    @add(row, word, mask, source.bits_at(64 * word + offset.x, row + offset.y))
  })
}

// Clears each pixel of an area that is unset in `source`, where it's found by adding `offset`.
pub fn Bitmap.keep_from(edit self, source: Bitmap, area: Rect, offset: Point) {
  require area.is_inside(@bounds), area.moved(offset).is_inside(source.bounds)
  claim @bounds == old @bounds
  claim every x: Int, y: Int {
    @is_set(x, y)
      == ((old self).is_set(x, y)
        and (not area.covers(x, y) or source.is_set(x + offset.x, y + offset.y)))
  }

  each_word(area, (row, word, mask) => {
    invariant every x: Int, y: Int {
      @is_set(x, y)
        == ((old self).is_set(x, y)
          and (not is_done(area, row, word, x, y) or source.is_set(x + offset.x, y + offset.y)))
    }

    @keep(row, word, mask, source.bits_at(64 * word + offset.x, row + offset.y))
  })
}

// Returns a bitmap that's only as large as an area, with that area's pixels.
pub fn Bitmap.part(self, area: Rect) -> Bitmap {
  claim every x: Int, y: Int {
    if area.covers(x, y) { result.is_set(x - area.left, y - area.top) == @is_set(x, y) }
  }

  var part = Bitmap.new(area.width(), area.height())
  part.add_from(self, part.bounds, area.corner())
  part
}

// Trimming drops an operation when this says that all of its pixels are set.
pub simd fn Bitmap.count(self, area: Rect) -> Int {
  require area.is_inside(@bounds)
  claim 0 <= result <= area.pixel_count()
  claim (result == area.pixel_count()) == @is_all_set(area)

  var count = 0
  each_word(area, (row, word, mask) => {
    invariant 0 <= count <= done_count(area, row, word)
    invariant (count == done_count(area, row, word)) == @is_set_so_far(area, row, word)

    bits = @get(row, word)
    proof ones_under_mask(bits, mask)
    count += (bits & mask).count_ones()
  })

  count
}

pub fn Bitmap.is_full(self, area: Rect) -> Bool {
  require area.is_inside(@bounds)
  claim result == @is_all_set(area)

  var unset: u64 = 0
  each_word(area, (row, word, mask) => {
    invariant (unset == 0) == @is_set_so_far(area, row, word)

    missing = ~@get(row, word) & mask
    spec x = 64 * word + lowest_bit(missing)
    prove if missing != 0 {
      area.covers(x, row) and x < 64 * word + 64 and not @is_set(x, row)
    }

    unset |= missing
  })

  unset == 0
}

// Returns the smallest rectangle that holds all of an area's unset pixels. It works inward from
// each edge, so it reads little of an area that's mostly unset.
pub fn Bitmap.unset_bounds(self, area: Rect) -> Rect {
  require area.is_inside(@bounds)
  claim result.is_inside(area)
  claim every x: Int, y: Int {
    if area.covers(x, y) and not @is_set(x, y) { result.covers(x, y) }
  }

  claim result == nowhere or not @is_all_set(result)

  if area.is_empty() { return nowhere }

  var top = area.top, bottom = area.bottom
  while top < bottom and @is_full(area.row(top)) {
    invariant area.top <= top <= bottom and @is_all_set(Rect { ..area, bottom: top })

    top += 1
  }

  if top == bottom { return nowhere }
  while @is_full(area.row(bottom - 1)) {
    invariant top < bottom <= area.bottom and @is_all_set(Rect { ..area, top: bottom })

    bottom -= 1
  }

  rows = Rect { ..area, top, bottom }
  var first = area.left >> 6, last = (area.right - 1) >> 6
  while @unset_columns(first, rows) == 0 {
    invariant every x: Int, y: Int {
      if rows.covers(x, y) and x < 64 * first { @is_set(x, y) }
    }

    first += 1
  }

  while @unset_columns(last, rows) == 0 {
    invariant every x: Int, y: Int {
      if rows.covers(x, y) and x >= 64 * last + 64 { @is_set(x, y) }
    }

    last -= 1
  }

  left = 64 * first + lowest_bit(@unset_columns(first, rows))
  right = 64 * last + highest_bit(@unset_columns(last, rows)) + 1
  Rect { left, top, right, bottom }
}

// Returns the first row of an area that differs from its top row, or else the area's bottom.
pub fn Bitmap.end_of_band(self, area: Rect) -> Int {
  require area.is_inside(@bounds), area.top < area.bottom
  claim area.top < result <= area.bottom
  claim every x: Int, y: Int {
    if area.covers(x, y) and y < result { @is_set(x, y) == @is_set(x, area.top) }
  }

  for next in area.top + 1..area.bottom {
    invariant every x: Int, y: Int {
      if area.covers(x, y) and y < next { @is_set(x, y) == @is_set(x, area.top) }
    }

    var changed: u64 = 0
    each_word(area.row(next), (row, word, mask) => {
      invariant every x: Int {
        if changed == 0 and is_done(area, row, word, x, next) {
          @is_set(x, next) == @is_set(x, next - 1)
        }
      }

      changed |= (@get(row, word) ^ @get(row - 1, word)) & mask
    })

    if changed != 0 { return next }
  }

  area.bottom
}

// Lists the runs of set pixels in an area that's one row high, from left to right.
pub fn Bitmap.find_runs(self, area: Rect, edit runs: List<Rect>) {
  require area.is_inside(@bounds), area.height() == 1
  claim @are_runs(runs, area)

  runs.clear()
  var start: Int? = none
  each_word(area, (row, word, mask) => {
    invariant @are_runs(runs, area)
    invariant if start is some(left) {
      @is_run(area, left, if row > area.top { area.right } else { min(64 * word, area.right) })
    }

    @add_runs(area, word, @get(row, word) & mask, edit start, edit runs)
  })

  if start is some(left) { runs.push(Rect { ..area, left }) }
}

spec fn Bitmap.is_run(self, area: Rect, left: Int, right: Int) -> Bool {
  area.left <= left and right <= area.right and every x in left..right { @is_set(x, area.top) }
}

spec fn Bitmap.are_runs(self, runs: [Rect], area: Rect) -> Bool {
  every run in runs { @is_run(area, run.left, run.right) }
}

// Adds the runs that end among a word's bits. `start` is where an unfinished one began.
inline fn Bitmap.add_runs(
  self,
  area: Rect,
  word: Int,
  bits: u64,
  edit start: Int?,
  edit runs: List<Rect>,
) {
  proved require every x in 64 * word..64 * word + 64 {
    if has_bit(bits, x - 64 * word) { area.left <= x < area.right and @is_set(x, area.top) }
  }

  proved require @are_runs(runs, area), if start is some(left) { @is_run(area, left, 64 * word) }
  claim @are_runs(runs, area), if start is some(left) { @is_run(area, left, 64 * word + 64) }

  was_set = start is not none
  var edges = edges_of(bits, was_set)
  spec var done = 0
  while edges != 0 {
    invariant 0 <= done <= 64 and (start is not none) == bit_before(bits, was_set, done)
    invariant every bit in 0..64 {
      has_bit(edges, bit) == (bit >= done and is_edge(bits, was_set, bit))
    }

    invariant if start is some(left) { @is_run(area, left, 64 * word + done) }

    edge = lowest_bit(edges)
    proof same_between_edges(bits, was_set, done, edge)
    edges = without_lowest_bit(edges)
    spec done = edge + 1
    x = 64 * word + edge
    if start.take() is some(left) { runs.push(Rect { ..area, left, right: x }) } else { start = x }
  }

  proof same_between_edges(bits, was_set, done, 64)
}

spec fn bit_before(bits: u64, was_set: Bool, bit: Int) -> Bool {
  if bit == 0 { was_set } else { has_bit(bits, bit - 1) }
}

spec fn is_edge(bits: u64, was_set: Bool, bit: Int) -> Bool {
  has_bit(bits, bit) != bit_before(bits, was_set, bit)
}

proof fn same_between_edges(bits: u64, was_set: Bool, from: Int, to: Int) {
  require 0 <= from <= to <= 64, every bit in from..to { not is_edge(bits, was_set, bit) }
  decreases to - from
  claim bit_before(bits, was_set, to) == bit_before(bits, was_set, from)
  claim every bit in from..to { has_bit(bits, bit) == bit_before(bits, was_set, from) }

  if from < to { same_between_edges(bits, was_set, from, to - 1) }
}

// Returns the bits that differ from the one before them.
inline fn edges_of(bits: u64, was_set: Bool) -> u64 {
  claim every bit in 0..64 { has_bit(result, bit) == is_edge(bits, was_set, bit) }

  bits ^ ((bits <<% 1) | u64(Int(was_set)))
}

inline fn without_lowest_bit(bits: u64) -> u64 {
  require bits != 0
  claim every bit in 0..64 {
    has_bit(result, bit) == (bit > lowest_bit(bits) and has_bit(bits, bit))
  }

  bits & (bits - 1)
}

// Returns a bit for each of a word's 64 columns that has an unset pixel in the area.
fn Bitmap.unset_columns(self, word: Int, area: Rect) -> u64 {
  proved require 0 <= word < @words_per_row
  claim every x in 64 * word..64 * word + 64 {
    has_bit(result, x - 64 * word)
      == (area.left <= x < area.right and any y in area.top..area.bottom { not @is_set(x, y) })
  }

  claim (result == 0) == every x: Int, y: Int {
    if area.covers(x, y) and 64 * word <= x < 64 * word + 64 { @is_set(x, y) }
  }

  mask = columns_mask(word, area.left, area.right)
  var unset: u64 = 0
  for row in area.top..area.bottom {
    invariant every x in 64 * word..64 * word + 64 {
      has_bit(unset, x - 64 * word) == any y in area.top..row { not @is_set(x, y) }
    }

    unset |= ~@get(row, word)
    if (unset & mask) == mask { return mask }
  }

  unset & mask
}

inline fn Bitmap.get(self, row: Int, word: Int) -> u64 {
  proved require 0 <= word < @words_per_row
  claim result == @word(row, word)
  claim every x in 64 * word..64 * word + 64 { @is_set(x, row) == has_bit(result, x - 64 * word) }

  @words[row * @words_per_row + word]
}

// Replaces the bits of a word that are under a mask.
inline fn Bitmap.put(edit self, row: Int, word: Int, mask: u64, bits: u64) {
  proved require 0 <= word < @words_per_row
  claim @bounds == old @bounds
  claim every x: Int, y: Int {
    @is_set(x, y)
      == if y == row and has_bit(mask, x - 64 * word) {
        has_bit(bits, x - 64 * word)
      } else {
        (old self).is_set(x, y)
      }
  }

  at = row * @words_per_row + word
  @words[at] = (@words[at] & ~mask) | (bits & mask)
}

inline fn Bitmap.add(edit self, row: Int, word: Int, mask: u64, bits: u64) {
  proved require 0 <= word < @words_per_row
  claim @bounds == old @bounds
  claim every x: Int, y: Int {
    @is_set(x, y)
      == ((y == row and has_bit(mask, x - 64 * word) and has_bit(bits, x - 64 * word))
        or (old self).is_set(x, y))
  }

  @put(row, word, mask & bits, all_bits)
}

inline fn Bitmap.keep(edit self, row: Int, word: Int, mask: u64, bits: u64) {
  proved require 0 <= word < @words_per_row
  claim @bounds == old @bounds
  claim every x: Int, y: Int {
    @is_set(x, y)
      == (not (y == row and has_bit(mask, x - 64 * word) and not has_bit(bits, x - 64 * word))
        and (old self).is_set(x, y))
  }

  @put(row, word, mask & ~bits, 0)
}

// Returns the 64 pixels that begin at `x`. Any that lie beyond an end of the row are unset.
inline fn Bitmap.bits_at(self, x: Int, row: Int) -> u64 {
  claim every bit in 0..64 { has_bit(result, bit) == @is_set(x + bit, row) }

  (word, shift) = (x >> 6, x & 63)
  low = if 0 <= word < @words_per_row { @get(row, word) } else { 0 }
  high = if 0 <= word + 1 < @words_per_row { @get(row, word + 1) } else { 0 }
  shifted(low, high, shift)
}

inline fn shifted(low: u64, high: u64, shift: Int) -> u64 {
  require 0 <= shift < 64
  claim every bit in 0..64 {
    has_bit(result, bit)
      == if bit + shift < 64 { has_bit(low, bit + shift) } else { has_bit(high, bit + shift - 64) }
  } by bits

  if shift == 0 { low } else { (low >> shift) | (high <<% (64 - shift)) }
}

inline fn lowest_bit(bits: u64) -> Int {
  claim if bits != 0 { has_bit(bits, result) }
  claim every bit in 0..64 {
    if has_bit(bits, bit) { result <= bit }
  }

  bits.trailing_zeros()
}

inline fn highest_bit(bits: u64) -> Int {
  claim if bits != 0 { has_bit(bits, result) }
  claim every bit in 0..64 {
    if has_bit(bits, bit) { bit <= result }
  }

  bits.bit_width() - 1
}

// Visits each word that an area touches, with a mask of its bits that are in the area.
inline fn each_word(area: Rect, visit: fn(Int, Int, u64)) {
  if area.is_empty() { return }

  (first, last) = (area.left >> 6, (area.right - 1) >> 6)
  first_mask = columns_mask(first, area.left, area.right)
  last_mask = columns_mask(last, area.left, area.right)
  for row in area.top..area.bottom {
    visit(row, first, first_mask)
    for word in first + 1..last { visit(row, word, all_bits) }
    if last > first { visit(row, last, last_mask) }
  }
}

// Whether a pixel is in the part of an area that `each_word` visits before a given word.
spec fn is_done(area: Rect, row: Int, word: Int, x: Int, y: Int) -> Bool {
  area.covers(x, y) and (y < row or (y == row and x < 64 * word))
}

spec fn done_count(area: Rect, row: Int, word: Int) -> Int {
  (row - area.top) * (area.right - area.left) + max(min(64 * word, area.right) - area.left, 0)
}

spec fn Bitmap.is_set_so_far(self, area: Rect, row: Int, word: Int) -> Bool {
  every x: Int, y: Int {
    if is_done(area, row, word, x, y) { @is_set(x, y) }
  }
}

proof fn ones_under_mask(bits: u64, mask: u64) {
  claim (bits & mask).count_ones() <= mask.count_ones()
  claim ((bits & mask).count_ones() == mask.count_ones()) == (~bits & mask == 0)
}

// Returns the bits of a row's word that stand for columns from `left` up to `right`.
inline fn columns_mask(word: Int, left: Int, right: Int) -> u64 {
  claim every x: Int {
    has_bit(result, x - 64 * word) == (64 * word <= x < 64 * word + 64 and left <= x < right)
  }

  claim result.count_ones() == min(right, 64 * word + 64) - max(left, 64 * word)

  bits_between(max(left - 64 * word, 0), min(right - 64 * word, 64))
}

inline fn bits_between(low: Int, high: Int) -> u64 {
  require 0 <= low < high <= 64
  claim every bit in 0..64 { has_bit(result, bit) == (low <= bit < high) } by bits
  claim result.count_ones() == high - low by bits

  (all_bits <<% low) & (all_bits >> (64 - high))
}
