// Finds the largest rectangle of set pixels in a bitmap.
//
// It's the usual search for the largest rectangle in a histogram, repeated down the area. But rows
// that are alike are taken together, and so are columns, so the time depends on the number of edges
// in the bitmap far more than on its size.
import ./bitmap { Bitmap }
import ./geometry { Rect, nowhere }

// Neighboring columns whose pixels are all set from `top` down to the current row.
data Bar { left: Int, right: Int, top: Int }

type Search {
  area: Rect,
  best: Rect = nowhere,
  rising: List<Bar> = [],  // scratch space for `measure`
}

// Returns `nowhere` if no pixel of the area is set.
pub fn set_rect(bitmap: Bitmap, area: Rect) -> Rect {
  var search = Search { area }, above = List<Bar>(), bars = List<Bar>(), top = area.top
  while top < area.bottom {
    bottom = bitmap.end_of_band(Rect { ..area, top })
    extend_bars(above, bitmap, area.row(top), edit bars)
    search.measure(bars, bottom)
    swap(edit above, edit bars)
    top = bottom
  }

  search.best
}

// Works out a row's bars, from left to right, given those of the row above.
fn extend_bars(above: [Bar], bitmap: Bitmap, row: Rect, edit bars: List<Bar>) {
  bars.clear()
  var next = 0
  bitmap.each_run(row, (start, end) => {
    var left = start
    while left < end {
      while next < above.size and above[next].right <= left { next += 1 }
      bar = match above.get(next) {
        some(old_bar) if old_bar.left <= left => Bar {
          left,
          right: min(old_bar.right, end),
          top: old_bar.top,
        }
        some(old_bar) => Bar { left, right: min(old_bar.left, end), top: row.top }
        none => Bar { left, right: end, top: row.top }
      }

      bars.push(bar)
      left = bar.right
    }
  })
}

// Tries each bar at its full height, widened over the neighbors that are at least as tall.
fn Search.measure(edit self, bars: [Bar], bottom: Int) {
  for i, bar in bars {
    left = @close_bars(bar.top, bar.left, bottom)
    @rising.push(Bar { ..bar, left })
    is_end_of_run = i + 1 == bars.size or bars[i + 1].left > bar.right
    if is_end_of_run { _ = @close_bars(bottom, bar.right, bottom) }
  }
}

// Ends the open bars that reach `top` or higher at column `right`. Returns where they began.
fn Search.close_bars(edit self, top: Int, right: Int, bottom: Int) -> Int {
  var left = right
  while @rising.last() is some(bar) and bar.top <= top {
    left = bar.left
    @consider(Rect { left, top: bar.top, right, bottom })
    _ = @rising.pop()
  }

  left
}

// A tie goes to the rectangle that's nearest to the middle. So a regular pattern is cut in half
// each time, and isn't searched again after each rectangle is peeled off one end.
fn Search.consider(edit self, rect: Rect) {
  (size, best_size) = (rect.pixel_count(), @best.pixel_count())
  if size > best_size or (size == best_size and @off_center(rect) < @off_center(@best)) {
    @best = rect
  }
}

fn Search.off_center(self, rect: Rect) -> Int {
  across = rect.left + rect.right - @area.left - @area.right
  down = rect.top + rect.bottom - @area.top - @area.bottom
  across.abs() + down.abs()
}
