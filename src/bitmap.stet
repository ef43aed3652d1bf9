// A bit for each pixel, worked on 64 pixels at a time. Every area that's passed in has to lie
// inside the bitmap.
import ./geometry { Point, Rect, nowhere }

// Each row begins a new word, and the lowest bit of a word is its leftmost pixel.
pub type Bitmap { words_per_row: Size, words: List<u64> }

const all_bits = u64.max_value()

pub fn Bitmap.new(width: Size, height: Size) -> Bitmap {
  words_per_row = width.ceil_div(64)
  Bitmap { words_per_row, words: List.filled(words_per_row * height, u64(0)) }
}

pub fn Bitmap.of(width: Size, height: Size, is_set: fn(Int, Int) -> Bool) -> Bitmap {
  var bitmap = Bitmap.new(width, height)
  for y in 0..height {
    edit row = bitmap.words.chunk(y, bitmap.words_per_row)
    for x in 0..width { row[x >> 6] |= u64(Int(is_set(x, y))) << (x & 63) }
  }

  bitmap
}

pub fn Bitmap.has(self, x: Int, y: Int) -> Bool { ((@row(y)[x >> 6] >> (x & 63)) & 1) == 1 }

pub simd fn Bitmap.set(edit self, area: Rect) {
  each_word(@words_per_row, area, (at, mask) => @words[at] |= mask)
}

pub simd fn Bitmap.clear(edit self, area: Rect) {
  each_word(@words_per_row, area, (at, mask) => @words[at] &= ~mask)
}

// Makes an area the same as it is in another bitmap of this width.
pub simd fn Bitmap.copy_from(edit self, other: Bitmap, area: Rect) {
  require other.words_per_row == @words_per_row

  each_word(@words_per_row, area, (at, mask) => {
    @words[at] = (@words[at] & ~mask) | (other.words[at] & mask)
  })
}

// Sets each pixel of an area that is set in `source`, where it's found by adding `offset`.
pub fn Bitmap.add_from(edit self, source: Bitmap, area: Rect, offset: Point) {
  for y in area.top..area.bottom {
    source_row = source.row(y + offset.y)
    edit row = @words.chunk(y, @words_per_row)
    each_word(@words_per_row, area.row(0), (word, mask) => {
      row[word] |= bits_at(source_row, 64 * word + offset.x) & mask
    })
  }
}

pub simd fn Bitmap.count(self, area: Rect) -> Int {
  var count = 0
  each_word(@words_per_row, area, (at, mask) => count += (@words[at] & mask).count_ones())
  count
}

// Returns the smallest rectangle that holds all of an area's unset pixels. It works inward from
// each edge, so it reads little of an area that's mostly unset.
pub fn Bitmap.unset_bounds(self, area: Rect) -> Rect {
  if area.is_empty() { return nowhere }

  var top = area.top, bottom = area.bottom
  while top < bottom and @is_full(area.row(top)) { top += 1 }
  if top == bottom { return nowhere }
  while @is_full(area.row(bottom - 1)) { bottom -= 1 }

  rows = Rect { ..area, top, bottom }
  var first = area.left >> 6, last = (area.right - 1) >> 6
  while @unset_columns(first, rows) == 0 { first += 1 }
  while @unset_columns(last, rows) == 0 { last -= 1 }

  left = 64 * first + @unset_columns(first, rows).trailing_zeros()
  right = 64 * last + @unset_columns(last, rows).bit_width()
  Rect { left, top, right, bottom }
}

// Returns the first row of an area that differs from its top row, or else the area's bottom.
pub fn Bitmap.end_of_band(self, area: Rect) -> Int {
  for y in area.top + 1..area.bottom {
    var changed: u64 = 0
    each_word(@words_per_row, area.row(y), (at, mask) => {
      changed |= (@words[at] ^ @words[at - @words_per_row]) & mask
    })

    if changed != 0 { return y }
  }

  area.bottom
}

// Visits where each run of set pixels starts and ends, in an area that's one row high.
pub fn Bitmap.each_run(self, area: Rect, visit: fn(Int, Int)) {
  row = @row(area.top)
  var start: Int? = none
  each_word(@words_per_row, area.row(0), (word, mask) => {
    bits = row[word] & mask
    var edges = bits ^ ((bits <<% 1) | u64(Int(start is not none)))
    while edges != 0 {
      x = 64 * word + edges.trailing_zeros()
      edges &= edges - 1
      if start.take() is some(left) { visit(left, x) } else { start = x }
    }
  })

  if start is some(left) { visit(left, area.right) }
}

fn Bitmap.row(self, y: Int) -> [u64] { @words.chunk(y, @words_per_row) }

pub fn Bitmap.is_full(self, area: Rect) -> Bool {
  var unset: u64 = 0
  each_word(@words_per_row, area, (at, mask) => unset |= ~@words[at] & mask)
  unset == 0
}

// Returns a bit for each of a word's 64 columns that has an unset pixel in the area.
fn Bitmap.unset_columns(self, word: Int, area: Rect) -> u64 {
  var unset: u64 = 0
  for y in area.top..area.bottom { unset |= ~@words[y * @words_per_row + word] }
  unset & columns_mask(word, area.left, area.right)
}

// Returns the 64 pixels that begin at `x`. Any that lie beyond an end of the row are unset.
inline fn bits_at(row: [u64], x: Int) -> u64 {
  (word, shift) = (x >> 6, x & 63)
  (low, high) = (row.get(word) else 0, row.get(word + 1) else 0)
  if shift == 0 { low } else { (low >> shift) | (high <<% (64 - shift)) }
}

// Visits the index of each word that an area touches, with a mask of its bits that are in the area.
inline fn each_word(words_per_row: Size, area: Rect, visit: fn(Int, u64)) {
  if area.is_empty() { return }

  (first, last) = (area.left >> 6, (area.right - 1) >> 6)
  first_mask = columns_mask(first, area.left, area.right)
  last_mask = columns_mask(last, area.left, area.right)
  for y in area.top..area.bottom {
    start = y * words_per_row
    visit(start + first, first_mask)
    for at in start + first + 1..start + last { visit(at, all_bits) }
    if last > first { visit(start + last, last_mask) }
  }
}

// Returns the bits of a row's word that stand for columns from `left` up to `right`.
inline fn columns_mask(word: Int, left: Int, right: Int) -> u64 {
  bits_between(max(left - 64 * word, 0), min(right - 64 * word, 64))
}

inline fn bits_between(low: Int, high: Int) -> u64 {
  require 0 <= low < high <= 64
  claim every bit in 0..64 { (((result >> bit) & 1) == 1) == (low <= bit < high) } by bits

  (all_bits <<% low) & (all_bits >> (64 - high))
}
