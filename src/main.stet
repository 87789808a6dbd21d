import cli
import cores
import io
import system
import ./equipment { TooCostly }
import ./input { Invalid }
import ./report { Report }
import ./sheet
import ./sizes { Sizes }
import ./source { read_network }
import ./targets { Target }

// Sizes telephone links for a blocking target, allowing for overflow between them.
// FILE is CSV, with the header link,overflow,module,price,target and then a name for each hour.
// Without it, standard input is read.
// Use --bursts if any link takes overflow, since such a link may otherwise come out far too small.
data Options {
  file: cli.File?,
  target: Target = 0.01,  // the share of calls that may be blocked, for links whose target is blank
  bursts: Bool,           // allow for bursts of overflow, by a method that's still approximate
  csv: Bool,              // print the sizes as CSV, for a spreadsheet, in place of the report
}

Options is cli.Cli {
  file as "FILE", target as "-t --target SHARE", bursts as "-b --bursts", csv as "-c --csv"
}

table Exit    | code: u8 {
  refused     | 1
  unreadable  | 2
  output_lost | 3
  pipe_closed | 141  // As a shell reports SIGPIPE.
}

// For so few, starting threads takes longer than the work.
const few_links = 32

fn print(written: Report) -> u8 {
  _ = cores.fold(
    written.pieces(),
    :in_order,
    0,
    piece => written.bytes(piece),
    (edit _, take bytes) => io.write_stdout(bytes),
  ) catch e {
    return stop_printing(e)
  }

  0
}

fn print_text(text: Str) -> u8 {
  io.write_stdout(text) catch e { return stop_printing(e) }

  0
}

fn stop_printing(error: io.Error) -> u8 {
  if error.reason is :closed { return Exit.pipe_closed.code }
  stop(:output_lost, "output was lost: {error}")
}

fn run(options: Options) -> u8 {
  network = read_network(options.file?.path(), options.target)
  if network.links.size <= few_links { cores.at_most(1) }
  sizes = Sizes.new(network, options.bursts)
  if options.csv { return print_text(sheet.text(network, sizes)) }
  print(Report.new(network, sizes))
}

fn stop(exit: Exit, message: Str) -> u8 {
  io.report(exit.code, "trunks: {system.unquoted_line(message)}")
}

fn main() -> u8 {
  // All output goes through the two functions that report its loss. So `cli` mustn't print the
  // help.
  claim never uses Stdout except [print, print_text, cli.read, cli.report]
  claim before cli.read(prints_help: prints_help) { not prints_help }
  claim before cli.report(stopped) { stopped.reason is not :help }

  options = cli.read<Options>("trunks", prints_help: false) catch e {
    if e.reason is not :help { return cli.report(e) }
    return print_text(e.help.map(line => "{line}\n").join(""))
  }

  run(options) catch e {
    return match e {
      io.Error(error) => stop(:unreadable, "{error}")
      Invalid(invalid) => stop(:refused, "line {invalid.line}: {invalid.message}")
      TooCostly(_) => stop(:refused, "the equipment's cost is too large to add up")
    }
  }
}
