import ./parser

// Returns how many pieces some paint has under a small hole, with nothing left of the allowance.
fn piece_count(paint: Str, op_cost: u32 = 1, is_in_layer: Bool = false) -> Int {
  textures = "texture glass 9 1\n{"00000080 ".repeat(9)}\ntexture wall 9 1\n{"000000 ".repeat(9)}"
  list = parser.parse("screen 9 1\n{textures}\n{paint}\nfill copy 222222 1 0 7 1")
  var walk = Walk { ..Walk.new(9, 1, op_cost), allowance: Allowance.new(steps: 0) }
  _ = walk.visit(list.ops[1], false)
  walk.visit(list.ops[0], is_in_layer).pieces.size
}

test "only paint that hides nothing is left uncut, and never if pieces cost nothing" {
  (translucent, opaque) = each(
    ("fill blend 11111180 0 0 9 1", "fill blend 111111 0 0 9 1"),
    ("polygon blend 11111180 0 0 9 0 9 1 0 1", "polygon blend 111111 0 0 9 0 9 1 0 1"),
    ("image blend glass 0 0", "image blend wall 0 0"),
  )
  expect piece_count(translucent) == 1
  expect piece_count(opaque, is_in_layer: true) == 1
  expect piece_count(opaque) == 2
  expect piece_count(translucent, op_cost: 0) == 2
  expect piece_count(opaque, op_cost: 0, is_in_layer: true) == 2
}
