// Pairs each `unlayer` with its layer, for a walk that meets the `unlayer` first.
import ./display_list { Op }
import ./spec/meaning { open_layer }

pub type Nesting {
  pub readonly ops: [Op],

  // For each operation, the position of the innermost layer that's open before it, or else -1.
  pub readonly open_layers: List<Int>,
}
  claim is_nested(@ops) and @open_layers.size == @ops.size and are_lines_rising(@ops)
  claim every i in 0..@ops.size { @open_layers[i] == open_layer(@ops[..i]) }

// Each layer has an `unlayer` and the other way round, and each has already clipped its contents.
pub spec fn is_nested(ops: [Op]) -> Bool {
  opaque
  open_layer(ops) < 0 and every i in 0..ops.size { is_in_place(ops, i) }
}

pub spec fn is_in_place(ops: [Op], i: Int) -> Bool {
  require 0 <= i < ops.size

  first = open_layer(ops[..i])
  if first < 0 { return ops[i].paint is not :unlayer }
  every x: Int, y: Int {
    if ops[i].area.covers(x, y) { ops[first].area.covers(x, y) }
  }
}

// So pieces with the same line are of the same operation.
pub spec fn are_lines_rising(ops: [Op]) -> Bool {
  opaque
  every i in 0..ops.size, earlier in 0..i { ops[earlier].line < ops[i].line }
}

// The parser has already refused any list that would panic here.
pub fn Nesting.of(ops: [Op]) -> Nesting {
  claim result.ops == ops

  var open_layers = List<Int>(), open = -1
  open_layers.reserve(ops.size)
  for index, op in ops {
    invariant open == open_layer(ops[..index]) and open_layers.size == index
    invariant every i in 0..index {
      open_layers[i] == open_layer(ops[..i]) and is_in_place(ops, i)
    }

    if index > 0 and op.line <= ops[index - 1].line { panic("a line has one operation") }
    if open >= 0 and not op.area.is_inside(ops[open].area) { panic("a layer clips its contents") }
    open_layers.push(open)
    if op.paint is :layer(_) { open = index }
    if op.paint is :unlayer { open = open_layers[open] }
  }

  if open >= 0 { panic("every layer is closed") }
  Nesting { ops, open_layers }
}
