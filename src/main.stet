// Reads the command line and the desk's file, and prints what was asked for.
import cli
import io
import system
import ./calendar { OffCalendar }
import ./desk { Count, Invalid }
import ./endless_wait { EndlessWait }
import ./export
import ./policy { Policy }
import ./report
import ./story
import ./study { Study }

// All of the chance comes from the seed.
claim never uses Random
claim never uses Clock

const default_months = 3
const default_seed = 1

// Simulates support tickets across time zones, to compare ways of owning them.
type Command =
  | compare(desk: cli.File, CompareOptions)             // compare the ownership policies
  | tickets(desk: cli.File, TicketsOptions)             // list a run's tickets as CSV
  | story(desk: cli.File, ticket: Count, StoryOptions)  // tell one ticket's conversation

data CompareOptions {
  months: Count = default_months,  // how many months of new tickets a run has
  seed: Int = default_seed,        // the same seed gives the same tickets
  runs: Count = 10,                // how many times to play those months, each with other tickets
}

data TicketsOptions {
  months: Count = default_months,  // how many months of new tickets a run has
  seed: Int = default_seed,        // the same seed gives the same tickets
  run: Count = 1,                  // which of the seed's runs to play
}

data StoryOptions {
  months: Count = default_months,  // how many months of new tickets a run has
  seed: Int = default_seed,        // the same seed gives the same tickets
  run: Count = 1,                  // which of the seed's runs to play
  policy: Policy = :one_owner,     // the ownership policy
}

Command is cli.Cli
StoryOptions is cli.Cli { policy as "--policy NAME" }

fn load(file: cli.File, months: Count, seed: Int) -> Study {
  described = desk.parse(io.read(file.path())) catch Invalid { message } {
    fail Invalid { message: "{file.text()}: {message}" }
  }

  Study(described, months, seed)
}

fn output_of(command: Command) -> Text {
  match command {
    :compare(file, options) => {
      study = load(file, options.months, options.seed)
      report.render(study, study.compare(options.runs))
    }
    :tickets(file, options) => export.render(load(file, options.months, options.seed), options.run)
    :story(file, number, options) => {
      study = load(file, options.months, options.seed)
      tickets = study.play(options.policy, options.run)
      ticket = tickets.get(number - 1)
        else fail Invalid { message: "there's no ticket {number}, as this run has {tickets.size}" }

      story.render(study, ticket)
    }
  }
}

fn report_error(exit_code: u8, message: Str) -> u8 {
  io.report(exit_code, "desksim: {system.unquoted_line(message)}")
}

fn main() -> u8 {
  command = cli.read<Command>("desksim") catch e { return cli.report(e) }
  output = output_of(command) catch e {
    return match e {
      Invalid(invalid) => report_error(1, invalid.message)
      EndlessWait(wait) => report_error(1, wait.message())
      OffCalendar(reason) => report_error(1, "{reason}")
      io.Error(reason) => report_error(2, "{reason}")
    }
  }

  io.with_stdout(print => print(output)) catch e {
    return report_error(3, "the output is incomplete: {e.text()}")
  }

  0
}
