// Tells the developer what trimming saved, and which operations wasted the most.
import unicode
import ./display_list { DisplayList, Op }
import ./heat { Level }
import ./trim { Trimmed }

// `top` is how many of the worst offenders to list.
pub fn summary(recorded: DisplayList, trimmed: Trimmed, top: Size) -> Text {
  (before, after) = (Totals.of(recorded), Totals.of(trimmed.list))
  screen = recorded.bounds().pixel_count()
  rows: List<List<Text>> = [
    ["", "recorded", "trimmed"],
    ["operations", before.operations.with_commas(), after.operations.with_commas()],
    ["pixels written", before.written.with_commas(), after.written.with_commas()],
    ["pixels blended", before.blended.with_commas(), after.blended.with_commas()],
    ["writes per pixel", ratio(before.written, screen), ratio(after.written, screen)],
  ]

  totals = unicode.format_table(rows, [:left, :right, :right])
  wasted = trimmed.wasted.sum()
  if wasted == 0 { return "{totals}\nNo paint was wasted.\n" }

  waste = "Painted for nothing: {wasted.with_commas()} ({percent(wasted, before.written)})"
  if top == 0 { return "{totals}\n{waste}\n" }
  "{totals}\n{waste}\n\nWorst offenders:\n{offenders(recorded, trimmed, top)}"
}

// Says what the heat map's colors mean, and how much of the screen has each.
pub fn legend(counts: [i32]) -> Text {
  pixels = heat.pixels_by_level(counts)
  var rows: List<List<Text>> = [["color", "times painted", "pixels", "share"]]
  for level in Level.all {
    count = pixels[Int(level)]
    rows.push([level.name, level.times(), count.with_commas(), percent(count, counts.size)])
  }

  "\nHeat map:\n{unicode.format_table(rows, [:left, :left, :right, :right])}"
}

type Totals { operations: Int = 0, written: Int = 0, blended: Int = 0 }

fn Totals.of(list: DisplayList) -> Totals {
  var totals = Totals {}
  for op in list.ops {
    written = op.pixels_written()
    if op.paint is not :unlayer { totals.operations += 1 }
    totals.written += written
    if op.mode is :blended { totals.blended += written }
  }

  totals
}

fn offenders(recorded: DisplayList, trimmed: Trimmed, top: Size) -> Text {
  var worst = List.filled_by(recorded.ops.size, index => index)
  worst.retain(index => trimmed.wasted[index] > 0)
  worst.sort_by_int(index => -trimmed.wasted[index])

  var rows: List<List<Text>> = [
    ["line", "operation", "painted", "wasted", "saved", "result", "label"],
  ]
  for index in worst.first_items(top) {
    op = recorded.ops[index]
    pieces = trimmed.pieces_of(op)
    painted = op.pixels_written()
    saved = painted - pieces.sum(piece => piece.pixels_written())
    rows.push([
      "{op.line}",
      op.paint.command(),
      painted.with_commas(),
      trimmed.wasted[index].with_commas(),
      saved.with_commas(),
      outcome(op, trimmed.is_folded[index], pieces.size, saved),
      op.label,
    ])
  }

  unicode.format_table(rows, [:right, :left, :right, :right, :right])
}

fn outcome(op: Op, is_folded: Bool, piece_count: Size, saved: Int) -> Text {
  if is_folded { return "folded" }
  if op.paint is :layer(255) { return "unwrapped" }
  match piece_count {
    0 => "dropped"
    1 => if saved > 0 { "shrunk" } else { "kept" }
    else => "{piece_count} pieces"
  }
}

fn ratio(part: Int, whole: Int) -> Text { (F64(part) / F64(whole)).to_fixed(2) }

fn percent(part: Int, whole: Int) -> Text { "{(100.0 * F64(part) / F64(whole)).to_fixed(1)}%" }
