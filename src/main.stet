// The command line, and all that touches files.
import cli
import io
import system
import ./color { Pixel }
import ./display_list { DisplayList }
import ./heat
import ./parser { ParseError, Parser }
import ./png
import ./replay
import ./report
import ./trim
import ./writer

// Finds the pixels that a list of drawing operations paints for nothing.
type Command =
  | trim(list: cli.File, TrimOptions)      // write a cheaper list that draws the same pixels
  | render(list: cli.File, RenderOptions)  // draw the list on a black screen

data TrimOptions {
  out: cli.File,        // where to write the cheaper list
  heat_map: cli.File?,  // where to write a PNG of how often LIST paints each pixel
  top: u32 = 10,        // list the N worst offenders
  op_cost: u32 = 256,   // split an operation only where each extra piece saves more than N pixels
}

data RenderOptions {
  out: cli.File,  // where to write the picture, as a PNG
}

Command is cli.Cli
TrimOptions is cli.Cli { out as "-o --out FILE", heat_map as "--heat-map FILE" }
RenderOptions is cli.Cli { out as "-o --out FILE" }

data Failure { exit_code: u8, message: Text }
data ListChanged {}

const exit_bad_list: u8 = 1
const exit_bad_arguments: u8 = 2
const exit_not_written: u8 = 3

const same_outputs = "--heat-map and --out are the same file"
const standard_output: Path = "/dev/stdout"

// The recording is never overwritten: a file is only written once it's known to be another one, or
// else a device such as a terminal.
// - Another program could still make a link between the check and the save.
claim before save(path, _) {
  if path is some(output) {
    read_list called
      and (is_known_to_be_a_device(output)
        or every read_list(input) returned _ { io.is_same_file(output, input) returned false })
  }
}

// The report can't end up in the recording or in an output. Nothing is saved after it's printed,
// and by then standard output is known to be none of those, or else a device such as a terminal.
claim before save(path, _) {
  save(none, _) never called
    and (path is not none
      or is_known_to_be_a_device(standard_output)
      or is_stdout_known_to_be_unused())
}

spec fn is_known_to_be_a_device(file: Path) -> Bool {
  any io.stat(path) returned some(stat) { path == file and stat.kind is :char_device }
}

spec fn is_stdout_known_to_be_unused() -> Bool {
  (every read_list(input) returned _ { io.is_same_file(input, standard_output) returned false })
    and every save(path, _) returned _ {
      if path is some(output) { io.is_same_file(output, standard_output) returned false }
    }
}

claim never uses files except [files.read, save]

fn main() -> u8 {
  command = cli.read<Command>("overdraw") catch error { return cli.report(error) }
  attempt_during(command) catch failure {
    return io.report(failure.exit_code, "overdraw: {system.unquoted_line(failure.message)}")
  }

  0
}

fn attempt_during(command: Command) {
  match command {
    :trim(list, options) => run_trim(list.path(), options)
    :render(list, options) => run_render(list.path(), options.out.path())
  }
}

fn run_trim(input: Path, options: TrimOptions) {
  out = options.out.path()
  heat_map = options.heat_map?.path()
  list = read_list(input)
  refuse_same_file(out, input, "--out would overwrite the list")
  if heat_map is some(path) {
    refuse_same_file(path, input, "--heat-map would overwrite the list")
    refuse_same_file(path, out, same_outputs)
  }

  // This is asked first, since saving to a name makes it lead to a new file.
  is_stdout_taken = not is_device(standard_output)
    and (may_be_stdout(input)
      or may_be_stdout(out)
      or (heat_map is some(path) and may_be_stdout(path)))

  trimmed = trim.trim(list, options.op_cost)
  save(out, add => writer.write(trimmed.list, add))
  var text = report.summary(list, trimmed, options.top)
  if heat_map is some(path) {
    // If one name was a link to the other, that may only show now that the list is saved.
    refuse_same_file(path, out, same_outputs)
    counts = heat.counts(list)
    save_picture(path, list, heat.picture(counts))
    text.add(report.legend(counts))
  }

  if is_stdout_taken { print_to_stderr(text) } else { save(none, add => add(text)) }
}

fn run_render(input: Path, out: Path) {
  list = read_list(input)
  refuse_same_file(out, input, "--out would overwrite the list")
  save_picture(out, list, replay.render(list))
}

fn read_list(path: Path) -> DisplayList {
  parse_file(path) catch error {
    fail match error {
      ParseError(bad) => Failure {
        exit_code: exit_bad_list,
        message: "line {bad.line}: {bad.problem.message}",
      }
      ListChanged(_) => Failure {
        exit_code: exit_bad_arguments,
        message: "the list changed while it was read",
      }
      io.Error(reason) => Failure { exit_code: exit_bad_arguments, message: "{reason}" }
    }
  }
}

fn parse_file(path: Path) -> DisplayList {
  file = io.open(path)
  before = file.stat()
  var parser = Parser.new()
  file.reader().each_line(system.no_limit, line => parser.add_line(line)) catch error {
    // A change comes first, since it may be what caused the mistake or cut the read short.
    refuse_if_changed(file, before)
    fail error
  }

  refuse_if_changed(file, before)
  parser.finish()
}

// This asks the open file and not its name, so one that's replaced by a rename hasn't changed.
fn refuse_if_changed(file: io.File, before: system.Stat) {
  if before.kind is not :file { return }
  now = file.stat()
  if now.size != before.size or now.modified != before.modified { fail ListChanged {} }
}

// A device such as a terminal may be named twice, since a write to it replaces nothing.
fn refuse_same_file(output: Path, other: Path, message: Str) {
  if is_device(output) { return }
  is_same = is_one_file(output, other) catch error {
    fail Failure { exit_code: exit_not_written, message: "{error}" }
  }

  if is_same { fail Failure { exit_code: exit_bad_arguments, message } }
}

// Two names for a file that doesn't exist yet can only be compared by their full paths. That's no
// way to compare others, since a pipe has no such path.
fn is_one_file(first: Path, second: Path) -> Bool {
  if io.is_same_file(first, second) { return true }
  if io.exists(first) or io.exists(second) { return false }
  io.is_within(first, second) and io.is_within(second, first)
}

// If the system can't tell, the report is safer on standard error.
fn may_be_stdout(path: Path) -> Bool {
  io.is_same_file(path, standard_output) catch _ { true }
}

fn is_device(path: Path) -> Bool {
  (io.stat(path)?.kind is some(:char_device)) catch _ { false }
}

fn save_picture(path: Path, list: DisplayList, pixels: [Pixel]) {
  file = png.encode(list.width, list.height, pixels)
  save(path, add => add(file))
}

// Writes to standard output if there's no path.
fn save(path: Path?, fill: fn(fn([u8]) fails io.Error) fails io.Error) {
  io.save_or_print(path, fill) catch error {
    fail Failure { exit_code: exit_not_written, message: "{error}" }
  }
}

fn print_to_stderr(text: Str) {
  if Stderr.write(text) is :failed(reason) {
    fail Failure { exit_code: exit_not_written, message: "standard error: {reason}" }
  }
}
