// Pairs each `unlayer` with its layer, for a walk that meets the `unlayer` first.
import ./display_list { Op }

pub type Nesting {
  pub readonly ops: [Op],

  // For each operation, the position of the innermost layer that's open before it, or else -1.
  pub readonly open_layers: List<Int>,
}

// The parser has already refused any list that would panic here.
pub fn Nesting.of(ops: [Op]) -> Nesting {
  var open_layers = List<Int>(), open = -1
  for index, op in ops {
    if open >= 0 and not op.area.is_inside(ops[open].area) { panic("a layer clips its contents") }
    open_layers.push(open)
    if op.paint is :layer(_) { open = index }
    if op.paint is :unlayer { open = open_layers[open] }
  }

  if open >= 0 { panic("every layer is closed") }
  Nesting { ops, open_layers }
}
