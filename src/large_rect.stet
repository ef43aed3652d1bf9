// Finds a large rectangle of set pixels in a bitmap, to cut an area around.
//
// It's the usual search for the largest rectangle in a histogram, repeated down the area. But rows
// that are alike are taken together, and so are columns, so the time depends on the number of edges
// in the bitmap far more than on its size.
import ./bitmap { Bitmap }
import ./geometry { Rect, nowhere }

// Neighboring columns whose pixels are all set from `top` down to the current row.
data Bar { left: Int, right: Int, top: Int }

type Search {
  area: Rect,
  best: Rect = nowhere,
  best_size: u64 = 0,      // its `rough_size`
  rising: List<Bar> = [],  // scratch space for `measure`
}

// Returns a rectangle that can't grow on any side, and is at least four fifths of the size of the
// largest. It's `nowhere` if no pixel of the area is set.
pub fn find(bitmap: Bitmap, area: Rect) -> Rect {
  var search = Search { area }, above = List<Bar>(), bars = List<Bar>(), top = area.top
  while top < area.bottom {
    bottom = bitmap.end_of_band(Rect { ..area, top })
    extend_bars(above, bitmap, area.row(top), edit bars)
    search.measure(bars, bottom)
    swap(edit above, edit bars)
    top = bottom
  }

  // The search also tries rectangles that stop short of their last row.
  var best = search.best
  while not best.is_empty()
      and best.bottom < area.bottom
      and bitmap.is_full(best.row(best.bottom)) {
    best.bottom += 1
  }

  best
}

// Works out a row's bars, from left to right, given those of the row above.
fn extend_bars(above: [Bar], bitmap: Bitmap, row: Rect, edit bars: List<Bar>) {
  bars.clear()
  var next = 0
  bitmap.each_run(row, (start, end) => {
    var left = start
    while left < end {
      while next < above.size and above[next].right <= left { next += 1 }
      bar = match above.get(next) {
        some(old_bar) if old_bar.left <= left => Bar {
          left,
          right: min(old_bar.right, end),
          top: old_bar.top,
        }
        some(old_bar) => Bar { left, right: min(old_bar.left, end), top: row.top }
        none => Bar { left, right: end, top: row.top }
      }

      bars.push(bar)
      left = bar.right
    }
  })
}

// Tries each bar at its full height, widened over the neighbors that are at least as tall.
fn Search.measure(edit self, bars: [Bar], bottom: Int) {
  for i, bar in bars {
    left = @close_bars(bar.top, bar.left, bottom)
    @rising.push(Bar { ..bar, left })
    is_end_of_run = i + 1 == bars.size or bars[i + 1].left > bar.right
    if is_end_of_run { _ = @close_bars(bottom, bar.right, bottom) }
  }
}

// Ends the open bars that reach `top` or higher at column `right`. Returns where they began.
fn Search.close_bars(edit self, top: Int, right: Int, bottom: Int) -> Int {
  var left = right
  while @rising.last() is some(bar) and bar.top <= top {
    left = bar.left
    if bar.top < top { @consider(Rect { left, top: bar.top, right, bottom }) }
    _ = @rising.pop()
  }

  left
}

// Among rectangles of about the same size, the nearest to the middle wins. So a grid or a bar chart
// is cut in half each time, and isn't searched again after each rectangle is peeled off one end.
fn Search.consider(edit self, rect: Rect) {
  size = rough_size(rect)
  if size > @best_size or (size == @best_size and @off_center(rect) < @off_center(@best)) {
    (@best, @best_size) = (rect, size)
  }
}

// Keeps the top three bits of the size.
fn rough_size(rect: Rect) -> u64 {
  size = u64(rect.pixel_count())
  dropped_bits = max(size.bit_width() - 3, 0)
  (size >> dropped_bits) << dropped_bits
}

fn Search.off_center(self, rect: Rect) -> Int {
  across = rect.left + rect.right - @area.left - @area.right
  down = rect.top + rect.bottom - @area.top - @area.bottom
  across.abs() + down.abs()
}
