// Finds a large rectangle of set pixels in a bitmap, to cut an area around.
//
// It's the usual search for the largest rectangle in a histogram, repeated down the area. But rows
// that are alike are taken together, and so are columns, so the time depends on the number of edges
// in the bitmap far more than on its size.
import ./bitmap { Bitmap }
import ./geometry { Rect, nowhere }

// A step is about the time that it takes to read a word. Besides its words, each row costs a search
// some setting up, and each bar has to be extended, opened and closed. These are rough figures for
// those, so that the steps follow the time in a narrow or ragged area too. They decide when the
// allowance runs out, so changing them changes how some lists are cut.
const steps_per_row = 10
const steps_per_bar = 12

// The side of a coarse search's blocks is a power of two, so that halving it reaches one pixel.
const block_bits = 6
const block_side = 1 << block_bits

// Neighboring columns whose pixels are all set from `top` down to the current row.
data Bar { left: Int, right: Int, top: Int }

spec fn Bar.is_set_in(self, bitmap: Bitmap, right: Int, bottom: Int) -> Bool {
  @top <= bottom and every x: Int, y: Int {
    if @left <= x < right and @top <= y < bottom { bitmap.is_set(x, y) }
  }
}

spec fn are_set(bars: [Bar], bitmap: Bitmap, bottom: Int) -> Bool {
  every bar in bars { bar.is_set_in(bitmap, bar.right, bottom) }
}

// Open bars get taller from left to right, and each is set as far as the column `right`.
spec fn are_open(bars: [Bar], bitmap: Bitmap, right: Int, bottom: Int) -> Bool {
  (every bar in bars { bar.is_set_in(bitmap, right, bottom) })
    and every j in 0..bars.size, i in 0..j { bars[i].top > bars[j].top }
}

type Search {
  area: Rect,
  bitmap: ProofOnly<Bitmap>,
  best: Rect = nowhere,
  best_size: u64 = 0,  // its `rough_size`
  best_off_center: Int = 0,
  rising: List<Bar> = [],  // scratch space for `measure`
}
  claim @bitmap.is_all_set(@best)

// `steps` is how much work the search was.
pub data Found { rect: Rect, steps: Int }

// Finds a rectangle that can't grow on any side, and is at least four fifths of the size of the
// largest. It's `nowhere` if no pixel of the area is set.
pub fn find(bitmap: Bitmap, area: Rect) -> Found {
  // Trimming relies on this alone. The rectangle's size is only tested.
  claim bitmap.is_all_set(result.rect)

  var search = Search { area, bitmap: proof_only(bitmap) }, top = area.top
  var steps = area.height() * (area.width() / 64 + steps_per_row)
  var runs = List<Rect>(), above = List<Bar>(), bars = List<Bar>()
  while top < area.bottom {
    bottom = bitmap.end_of_band(Rect { ..area, top })
    bitmap.find_runs(area.row(top), edit runs)
    extend_bars(above, runs, top, edit bars)
    search.measure(bars, bottom)
    steps += bars.size * steps_per_bar
    swap(edit above, edit bars)
    top = bottom
  }

  // The search also tries rectangles that stop short of their last row.
  var best = search.best
  while not best.is_empty()
      and best.bottom < area.bottom
      and bitmap.is_full(best.row(best.bottom)) {
    best.bottom += 1
  }

  Found { rect: best, steps }
}

// Finds a rectangle too, but looks only at whole blocks, so small shapes take it no time. It finds
// one if the area has a square of set pixels that's two blocks a side.
pub fn find_coarsely(bitmap: Bitmap, area: Rect) -> Rect? {
  claim if result is some(rect) { bitmap.is_all_set(rect) }

  blocks = full_blocks(bitmap, area)
  if blocks.count(blocks.bounds) == 0 { return none }

  // Each side is less than a block short of where it could be. So it gets there by trying half a
  // block, then a quarter, and so on.
  var best = in_pixels(find(blocks, blocks.bounds).rect, area)
  for bit in reverse 0..block_bits {
    invariant bitmap.is_all_set(best)

    step = 1 << bit
    grow(edit best, Rect { ..best, left: best.left - step, right: best.left }, bitmap, area)
    grow(edit best, Rect { ..best, left: best.right, right: best.right + step }, bitmap, area)
    grow(edit best, Rect { ..best, top: best.top - step, bottom: best.top }, bitmap, area)
    grow(edit best, Rect { ..best, top: best.bottom, bottom: best.bottom + step }, bitmap, area)
  }

  best
}

// Returns a bit for each of an area's whole blocks, which is set if all of that block is.
fn full_blocks(bitmap: Bitmap, area: Rect) -> Bitmap {
  claim are_full(result, bitmap, area)

  var blocks = Bitmap.new(area.width() / block_side, area.height() / block_side)
  for row in 0..area.height() / block_side {
    for column in 0..area.width() / block_side {
      invariant are_full(blocks, bitmap, area)

      // Most blocks are ruled out by their first pixel or row.
      bit = Rect.at(column, row, 1, 1)
      block = in_pixels(bit, area)
      if not bitmap.has(block.left, block.top) { continue }
      if bitmap.is_full(block.row(block.top)) and bitmap.is_full(block) { blocks.set(bit) }
    }
  }

  blocks
}

spec fn are_full(blocks: Bitmap, bitmap: Bitmap, area: Rect) -> Bool {
  every x: Int, y: Int {
    if blocks.is_set((x - area.left).floor_div(block_side), (y - area.top).floor_div(block_side)) {
      bitmap.is_set(x, y)
    }
  }
}

fn in_pixels(blocks: Rect, area: Rect) -> Rect {
  Rect {
    left: area.left + block_side * blocks.left,
    top: area.top + block_side * blocks.top,
    right: area.left + block_side * blocks.right,
    bottom: area.top + block_side * blocks.bottom,
  }
}

// Adds a strip that lies along one side of a rectangle, if it's all set.
fn grow(edit rect: Rect, strip: Rect, bitmap: Bitmap, area: Rect) {
  proved require bitmap.is_all_set(rect)
  proved require (strip.top == rect.top
      and strip.bottom == rect.bottom
      and (strip.left == rect.right or strip.right == rect.left))
    or (strip.left == rect.left
      and strip.right == rect.right
      and (strip.top == rect.bottom or strip.bottom == rect.top))
  claim bitmap.is_all_set(rect)

  if strip.is_inside(area) and bitmap.is_full(strip) { rect = rect.enclosing(strip) }
}

// Works out a row's bars, from left to right, given its runs and the bars of the row above.
fn extend_bars(above: [Bar], runs: [Rect], row: Int, edit bars: List<Bar>) {
  claim every bar in bars { is_extended(bar, above, runs, row) }

  bars.clear()
  var next = 0
  for run in runs {
    var left = run.left
    while left < run.right {
      while next < above.size and above[next].right <= left { next += 1 }
      bar = match above.get(next) {
        some(old_bar) if old_bar.left <= left => Bar {
          left,
          right: min(old_bar.right, run.right),
          top: old_bar.top,
        }
        some(old_bar) => Bar { left, right: min(old_bar.left, run.right), top: row }
        none => Bar { left, right: run.right, top: row }
      }

      bars.push(bar)
      left = bar.right
    }
  }
}

// A bar is part of a run, and either begins in this row or continues a bar above.
spec fn is_extended(bar: Bar, above: [Bar], runs: [Rect], row: Int) -> Bool {
  (any run in runs { run.left <= bar.left and bar.right <= run.right })
    and (bar.top == row or any old_bar in above {
      old_bar.left <= bar.left and bar.right <= old_bar.right and old_bar.top == bar.top
    })
}

// Tries each bar at its full height, widened over the neighbors that are at least as tall.
fn Search.measure(edit self, bars: [Bar], bottom: Int) {
  proved require are_set(bars, @bitmap, bottom), @rising.is_empty()
  claim @rising.is_empty()

  for i, bar in bars {
    invariant if i < bars.size {
      are_open(@rising, @bitmap, bars[i].left, bottom)
    } else {
      @rising.is_empty()
    }

    left = @close_bars(bar.top, bar.left, bottom)
    @rising.push(Bar { ..bar, left })
    is_end_of_run = i + 1 == bars.size or bars[i + 1].left > bar.right
    if is_end_of_run { _ = @close_bars(bottom, bar.right, bottom) }
  }
}

// Ends the open bars that reach `top` or higher at column `right`. Returns where they began.
fn Search.close_bars(edit self, top: Int, right: Int, bottom: Int) -> Int {
  proved require are_open(@rising, @bitmap, right, bottom)
  claim are_open(@rising, @bitmap, right, bottom) and @bitmap == old @bitmap
  claim every bar in @rising { bar.top > top }
  claim @bitmap.is_all_set(Rect { left: result, top, right, bottom })

  var left = right
  while @rising.last() is some(bar) and bar.top <= top {
    left = bar.left
    if bar.top < top { @consider(Rect { left, top: bar.top, right, bottom }) }
    _ = @rising.pop()
  }

  left
}

// Among rectangles of about the same size, the nearest to the middle wins. So a grid or a bar chart
// is cut in half each time, and isn't searched again after each rectangle is peeled off one end.
fn Search.consider(edit self, rect: Rect) {
  proved require @bitmap.is_all_set(rect)

  size = rough_size(rect)
  if size < @best_size { return }

  off_center = @off_center(rect)
  if size > @best_size or off_center < @best_off_center {
    (@best, @best_size, @best_off_center) = (rect, size, off_center)
  }
}

// Keeps the top three bits of the size.
fn rough_size(rect: Rect) -> u64 {
  size = u64(rect.pixel_count())
  dropped_bits = max(size.bit_width() - 3, 0)
  (size >> dropped_bits) << dropped_bits
}

fn Search.off_center(self, rect: Rect) -> Int {
  across = rect.left + rect.right - @area.left - @area.right
  down = rect.top + rect.bottom - @area.top - @area.bottom
  across.abs() + down.abs()
}
