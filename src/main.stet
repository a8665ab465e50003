// Reads the command line and the desk's file, and prints what was asked for.
import cli
import io
import system
import ./calendar { OffCalendar }
import ./desk { Count, Invalid }
import ./report
import ./study { Study }

// Simulates support tickets across time zones, to compare ways of owning them.
type Command =
  | compare(desk: cli.File, CompareOptions)  // compare the ownership policies

data CompareOptions {
  months: Count = 3,  // how many months of new tickets a run has
  seed: Int = 1,      // the same seed gives the same tickets
  runs: Count = 10,   // how many times to play those months, each with other tickets
}

Command is cli.Cli

fn load(file: cli.File, months: Count, seed: Int) -> Study {
  described = desk.parse(io.read(file.path())) catch Invalid { message } {
    fail Invalid { message: "{file.text()}: {message}" }
  }

  Study(described, months, seed)
}

fn output_of(command: Command) -> Text {
  match command {
    :compare(file, options) => {
      study = load(file, options.months, options.seed)
      report.render(study, study.compare(options.runs))
    }
  }
}

fn report_error(exit_code: u8, message: Str) -> u8 {
  io.report(exit_code, "desksim: {system.unquoted_line(message)}")
}

fn main() -> u8 {
  command = cli.read<Command>("desksim") catch e { return cli.report(e) }
  output = output_of(command) catch e {
    return match e {
      Invalid(invalid) => report_error(1, invalid.message)
      OffCalendar(reason) => report_error(1, "{reason}")
      io.Error(reason) => report_error(2, "{reason}")
    }
  }

  io.with_stdout(print => print(output)) catch e {
    return report_error(3, "the output is incomplete: {e.text()}")
  }

  0
}
