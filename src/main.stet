// The command line.
import cli
import io
import settings
import sockets
import ./files/inputs { Margins, Names }
import ./files/rewrites { Outcome, Output }
import ./notation { Array }
import ./patterns { Number, Numbering, Pattern }
import ./plans { Job, Plan }
import ./preview
import ./shapes { Extent }

// Changes the axis order and chunk shape of an array on disk, within a memory budget.
data Options {
  command: Command,
  shape: Text,  // the axes and their lengths, as in time=8760,lat=720,lon=1440
  value_size: Text,  // the bytes in one value, such as 4 for float32
  from: Text,  // the old axes, slowest first, with their chunk lengths, as in time=1,lat,lon
  to: Text,  // the new ones, as in lat=10,lon=10,time. An axis with no length is whole
  memory: Text,  // the budget for the array's values, such as 512M or 4G
  request_cost: Text = "32K",  // what the disk could move in the time it takes to start a request
  split: Text?,  // read a series of files, each with this much of an axis: time=24, time=31+28+31
  first: Text?,  // the number that replaces # in INPUT for a series' first file, 0 by default
  step: Text?,  // how much that number rises for each file, 1 by default
  header: Text = "0",  // the bytes to skip before the values in each input file
  trailer: Text = "0",  // the bytes to skip after them
  checksum: Bool,  // end a run by printing the CRC-32 of OUTPUT
}

type Command =
  | plan  // preview the passes and the temporary space, without touching any file
  | run(input: cli.File, output: cli.File, Run)  // preview them, and then write OUTPUT, a new file

data Run {
  temp: cli.File?,  // the folder for the temporary file, which is OUTPUT's by default
}

Run is cli.Cli { temp as "--temp FOLDER" }

Options is cli.Cli {
  command as "COMMAND",
  shape as "--shape AXES",
  value_size as "--value-size SIZE",
  from as "--from LAYOUT",
  to as "--to LAYOUT",
  memory as "--memory SIZE",
  request_cost as "--request-cost SIZE",
  split as "--split AXIS=LENGTHS",
  first as "--first NUMBER",
  step as "--step NUMBER",
  header as "--header SIZE",
  trailer as "--trailer SIZE",
  checksum as "--checksum"
}

type BadOption { message: LogLine }

fn parse_size(option: Literal, text: Str) -> Extent {
  size = settings.SizeBase.binary.parse_size(text) else 0
  Extent.of(size) else fail BadOption {
    message: "{option} has to be a size from 1 byte to 64P, such as 8, 512M or 4G",
  }
}

fn parse_margin(option: Literal, text: Str) -> Size {
  if settings.SizeBase.binary.parse_size(text) is some(bytes) and Size.of(bytes) is some(size) {
    return size
  }

  fail BadOption { message: "{option} has to be a size from 0 to 64P, such as 0, 128 or 4K" }
}

fn parse_number(option: Literal, text: Str, least: Number) -> Number {
  if text.parse_digits(10) is some(value) and Number.of(value) is some(number) and number >= least {
    return number
  }

  fail BadOption { message: "{option} has to be a whole number from {least} to 1,000,000,000,000" }
}

// Only a run that reads a series has a pattern.
fn parse_pattern(options: Options) -> Pattern? {
  if options.split is none {
    if options.first is none and options.step is none { return none }
    fail BadOption { message: "--first and --step need --split" }
  }

  numbering = Numbering {
    first: parse_number("--first", options.first else "0", 0),
    step: parse_number("--step", options.step else "1", 1),
  }

  :run(input, _, _) = options.command else return none
  Pattern.parse(input.setting(), numbering) else fail BadOption {
    message: "with --split, INPUT has to have exactly one run of #, as in snap_###.bin",
  }
}

fn parse_input(options: Options) -> (Pattern?, Margins) {
  header = parse_margin("--header", options.header)
  trailer = parse_margin("--trailer", options.trailer)
  (parse_pattern(options), Margins { header, trailer })
}

fn parse_job(options: Options) -> (Array, Job) {
  array = Array.parse(options.shape) catch e { fail BadOption { message: "--shape: {e}" } }
  from = array.parse_layout(options.from) catch e { fail BadOption { message: "--from: {e}" } }
  to = array.parse_layout(options.to) catch e { fail BadOption { message: "--to: {e}" } }
  split = options.split.map(text => array.parse_split(text)) catch e {
    fail BadOption { message: "--split: {e}" }
  }

  value_size = parse_size("--value-size", options.value_size)
  budget = parse_size("--memory", options.memory)
  request_cost = parse_size("--request-cost", options.request_cost)
  if array.bytes(value_size) is none {
    fail BadOption { message: "the array is larger than 64 PiB" }
  }

  if budget < 2 * value_size {
    fail BadOption { message: "--memory has to hold at least two values" }
  }

  (array, Job { from, to, value_size, budget, request_cost, split })
}

fn output_named(file: cli.File, temp: cli.File?, options: Options) -> Output {
  (whole, after_slash) = file.setting().path_text().cut_last('/')
  name = after_slash else whole
  if name is "" | "." | ".." { fail io.error(file.path(), :is_folder) }

  folder: Path = "{file.setting().parent_folder()}"
  Output { folder, name, temp_folder: temp?.path() else folder, wants_checksum: options.checksum }
}

fn run(options: Options, array: Array, plan: Plan, pattern: Pattern?, margins: Margins) {
  // A preview touches no file.
  claim if options.command is :plan { inputs.open never called and rewrites.rewrite never called }
  claim never uses files except [inputs.open, rewrites.rewrite]

  // A run prints and creates nothing until the input has been checked.
  claim before io.write_stdout(_) { options.command is :plan or inputs.open returned _ }
  claim before rewrites.rewrite { inputs.open returned _ }

  // The totals and the checksum are only printed once the output has been made.
  claim before Console.print(_) { rewrites.rewrite returned _ }
  claim before io.print_error(_) { rewrites.rewrite returned _ }

  :run(input_name, output_name, Run { temp }) =
    options.command else return io.write_stdout(preview.describe(array, plan))
  names: Names = if pattern is some(series) { :series(series) } else { :one(input_name.path()) }
  input = inputs.open(names, margins, plan)
  io.write_stdout(preview.describe(array, plan))
  print_totals(rewrites.rewrite(plan, input, output_named(output_name, temp, options)))
}

fn print_totals(outcome: Outcome) {
  checksum_line = outcome.checksum.map(checksum => "CRC-32: {checksum.hex(8)}")
  Console.print("Read: {preview.size_text(outcome.traffic.bytes_read)}")
  Console.print("Wrote: {preview.size_text(outcome.traffic.bytes_written)}")
  if checksum_line is some(line) { Console.print(line) }

  // The runtime reports lost output too, and makes the exit code 101.
  if Stdout.flush() is :failed(_) {
    io.print_error("rechunk: the output is complete, but its totals couldn't be printed")
    if checksum_line is some(line) { io.print_error(line) }
  }
}

fn main() -> u8 {
  options = cli.read<Options>("rechunk") catch e { return cli.report(e) }
  (array, job) = parse_job(options) catch e { return cli.report(cli.invalid("rechunk", e.message)) }
  (pattern, margins) = parse_input(options) catch e {
    return cli.report(cli.invalid("rechunk", e.message))
  }

  // Planning can't be canceled, so it comes while a signal still ends the program at once.
  plan = Plan(job)

  // A request to stop cancels the copy, which then removes the unfinished output. Other signals are
  // left alone, since `receive_signals` would catch them even if the job was set to ignore them.
  (exit_code, received) = sockets.until_signal([:int, :term, :hup, :quit, :xcpu], 30s, () => {
    run(options, array, plan, pattern, margins) catch e { return io.report(1, "rechunk: {e}") }

    0
  })

  if received is some(signal) { Signals.exit_with_signal(signal) }
  exit_code
}
