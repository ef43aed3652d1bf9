// Checks the rules in NOTES.md with the model, on lists that are made up.
import ./display_list { DisplayList, Op }
import ./model { Folds, Recording, Step, Write }
import ./nesting { Nesting }
import ./parser
import ./samples
import ./trim { Trimmed, trim }
import ./writer

// What the program made of a recording, and what the model says of both.
type Trial {
  op_cost: u32,
  list: DisplayList,
  result: Trimmed,
  before: Recording,
  after: Recording,
  folds: Folds,

  // Each step's writes that are seen. Folded layers and paint that folds to nothing have none.
  seen_before: List<List<Write>>,
  seen_after: List<List<Write>>,
}

fn Trial.new(recording: Str, op_cost: u32) -> Trial {
  list = parser.parse(recording)
  result = trim(list, op_cost)
  before = model.load(recording)
  after = model.load(writer.text(result.list))
  visible = before.without_faded_paint()
  folds = visible.folds()
  var seen_before = visible.seen_writes()
  for layer in folds.layers { seen_before[layer].clear() }
  seen_after = after.seen_writes()
  Trial { op_cost, list, result, before, after, folds, seen_before, seen_after }
}

// Returns the model's step for each piece that's left of an operation.
fn Trial.pieces_of(self, op: Op) -> List<Step> {
  var steps = List<Step>()
  for at, piece in @result.list.ops {
    if piece.line == op.line { steps.push(@after.steps[at]) }
  }

  steps
}

fn check_rules(recording: Str, op_cost: u32) {
  trial = Trial.new(recording, op_cost)
  trial.draws_the_same_picture()
  trial.copies_read_the_same()
  trial.writes_no_pixel_more()
  trial.folds_the_right_layers()
  trial.recolors_only_folded_paint()
  trial.keeps_what_is_seen()
  trial.leaves_only_lean_paint()
  trial.counts_the_waste()
  trial.leaves_only_tight_layers()
  trial.extra_pieces_pay()
  if op_cost == 0 { trial.saves_all_it_can() }
}

fn Trial.draws_the_same_picture(self) { expect @after.picture() == @before.picture() }

// Each screen copy that's left reads what it did before, even for the pixels that aren't seen.
fn Trial.copies_read_the_same(self) {
  for index, op in @result.list.ops {
    if op.paint is not :screen_copy(_) { continue }
    screen_before = @before.picture_before(op.line)
    screen_after = @after.picture_before(@after.steps[index].line)
    for write in @after.steps[index].writes {
      expect write.source is :screen(from) and screen_after[from] == screen_before[from]
    }
  }
}

fn Trial.writes_no_pixel_more(self) {
  heat_before = @before.heat()
  for at, count in @after.heat() { expect count <= heat_before[at] }
}

fn Trial.folds_the_right_layers(self) {
  for index, op in @list.ops {
    expect @result.is_folded[index] == @folds.layers.has(index)
    if @result.is_folded[index] { expect @result.pieces_of(op).is_empty() }
  }
}

fn Trial.recolors_only_folded_paint(self) {
  for index, op in @list.ops {
    for piece in @pieces_of(op) {
      expect piece.rgba == (@folds.colors.get(index) else @before.steps[index].rgba)
      if @folds.colors.has(index) { expect piece.is_blended }
    }
  }
}

// That includes the writes under translucent paint.
fn Trial.keeps_what_is_seen(self) {
  expect @seen_after.sum(writes => writes.size) == @seen_before.sum(writes => writes.size)
}

// Each step that's left is seen. None that's blended is wholly opaque, or has a clear color.
fn Trial.leaves_only_lean_paint(self) {
  for index, step in @after.steps {
    expect step.role is :closes or not @seen_after[index].is_empty()
    if not step.is_blended { continue }
    expect step.writes.any(write => not write.is_opaque())
    if step.rgba is some(rgba) { expect rgba % 256 > 0 }
  }
}

fn Trial.counts_the_waste(self) {
  for index, step in @before.steps {
    expect @result.wasted[index] == step.writes.size - @seen_before[index].size
  }
}

// A layer that's left is translucent, is in one piece, and is as small as its contents allow.
fn Trial.leaves_only_tight_layers(self) {
  for index, op in @result.list.ops {
    :layer(opacity) = op.paint else continue
    layer = @after.steps[index]
    expect 0 < opacity < 255 and @result.pieces_of(op).size == 1
    expect @before.steps.any(step => step.line == op.line and step.role == layer.role)
    expect layer.writes.map(write => write.at) == @after.box_around(@after.contents_of(index))
  }
}

// Each extra piece of a fill or a polygon pays for itself. An image's may pay in blending instead.
fn Trial.extra_pieces_pay(self) {
  for index, op in @list.ops {
    piece_cost = match op.paint {
      :fill(_) => Int(@op_cost)
      :polygon(_, corners) => Int(@op_cost) * corners.size
      :image(_, _) | :screen_copy(_) | :layer(_) | :unlayer => continue
    }

    pieces = @pieces_of(op)
    saved = @before.steps[index].writes.size - pieces.sum(piece => piece.writes.size)
    if pieces.size > 1 { expect saved > (pieces.size - 1) * piece_cost }
  }
}

// No opaque pixel is blended, and only a screen copy or a layer may still write pixels that aren't
// seen.
fn Trial.saves_all_it_can(self) {
  for index, op in @result.list.ops {
    if op.paint is :screen_copy(_) | :layer(_) { continue }
    step = @after.steps[index]
    expect @seen_after[index] == step.writes
    if step.is_blended { expect not step.writes.any(write => write.is_opaque()) }
  }
}

test "trimming keeps the rules" (seed: u64) {
  check_rules(samples.recording(seed), each(0, 2, 10, 256))
}

test "it keeps them with layers" (seed: u64) {
  set_time_limit(120s)
  check_rules(samples.layered_recording(seed), each(0, 2, 256))
}

test "layers are left in many of those lists, and some inside others" {
  var kept_count = 0, nested_count = 0
  for seed in 0..100 {
    result = trim(parser.parse(samples.layered_recording(u64(seed))), 0)
    list = parser.parse(writer.text(result.list))
    nesting = Nesting.of(list.ops)
    layers = nesting.open_layers.filter(open => open >= 0)
    kept_count += Int(not layers.is_empty())
    nested_count += Int(layers.any(open => nesting.open_layers[open] >= 0))
  }

  expect kept_count > 30 and nested_count > 10
}

test "it keeps them where most layers hold just one operation" (seed: u64) {
  set_time_limit(120s)
  check_rules(samples.foldable_recording(seed), each(0, 256))
}

test "many of those lists have layers to fold, and some have one folded inside another" {
  var folded_count = 0, nested_count = 0
  for seed in 0..100 {
    folds = model.load(samples.foldable_recording(u64(seed))).folds()
    folded_count += Int(not folds.layers.is_empty())
    nested_count += Int(folds.layers.size > folds.colors.size)
  }

  expect folded_count > 50 and nested_count > 10
}

test "it keeps them where paint and layers are faint" (seed: u64) {
  set_time_limit(120s)
  check_rules(samples.faint_recording(seed), each(0, 256))
}

test "many of those lists have paint that folds to nothing" {
  var faded_count = 0
  for seed in 0..100 {
    recording = model.load(samples.faint_recording(u64(seed)))
    faded_count += Int(recording.without_faded_paint() != recording)
  }

  expect faded_count > 30
}

test "it keeps them on larger lists, at the default cost of a piece" (seed: u64) {
  set_time_limit(120s)
  check_rules(samples.large_recording(seed), 256)
}

test "most of those lists have something to split" {
  var split_count = 0
  for seed in 0..20 {
    list = parser.parse(samples.large_recording(u64(seed)))
    result = trim(list, 256)
    split_count += Int(list.ops.any(op => result.pieces_of(op).size > 1))
  }

  expect split_count > 10
}
