import cli
import io
import system
import ./equipment { TooCostly }
import ./erlang { Target }
import ./input { Invalid }
import ./outage
import ./plan
import ./report

// Sizes telephone links for a blocking target, allowing for overflow between them.
// FILE is CSV, with the header link,overflow,module,price,target and then a name for each hour.
// Without it, standard input is read.
data Options {
  file: cli.File?,
  target: Target = 0.01,  // the share of calls that may be blocked, for links whose target is blank
}

Options is cli.Cli { file as "FILE", target as "-t --target SHARE" }

table Exit    | code: u8 {
  refused     | 1
  unreadable  | 2
  output_lost | 3
}

fn report_for(bytes: [u8], default_target: Target) -> Text {
  network = input.parse(input.decode(bytes), default_target)
  sized = plan.dimension(network)
  report.text(network, sized, outage.worst_first(network, sized))
}

fn stop(exit: Exit, message: Str) -> u8 {
  io.report(exit.code, "trunks: {system.unquoted_line(message)}")
}

fn main() -> u8 {
  options = cli.read<Options>("trunks") catch e { return cli.report(e) }
  bytes = io.reader_or_stdin(options.file?.path()).read_all() catch e {
    return stop(:unreadable, "{e}")
  }

  text = report_for(bytes, options.target) catch e {
    return match e {
      Invalid(invalid) => stop(:refused, "line {invalid.line}: {invalid.message}")
      TooCostly(_) => stop(:refused, "the equipment's cost is too large to add up")
    }
  }

  io.with_stdout(add => add(text)) catch e { return stop(:output_lost, "output was lost: {e}") }

  0
}
