// loadplan AIRCRAFT FLIGHT
//
// Reads the two files, searches for a safe plan, and prints its load sheet.
import cli
import io
import system
import ./input
import ./search { Budget }
import ./sheet
import ./trip { Trip }
import ./units { Unit }

// Assigns a flight's containers to an aircraft's positions, and prints the load sheet.
//
// Exits with 0 if everything is loaded, 1 if containers are left behind, 2 for a mistake in the
// input, 3 if no safe plan was found, and 4 if the sheet couldn't be written.
data Options {
  aircraft: cli.File,  // a JSON file with the aircraft's positions, limits, fuel table and envelope
  flight: cli.File,    // a JSON file with the flight's fuel and containers
  effort: Effort = 1,  // search N times as long
  pounds: Bool,        // print the sheet in whole pounds, though the files stay in kilograms
}

type Effort = Int where 1 <= it <= 1000

Options is cli.Cli { aircraft as "AIRCRAFT", flight as "FLIGHT" }

table Exit    | code: u8 {
  all_loaded  | 0
  some_left   | 1
  bad_input   | 2
  no_plan     | 3
  output_lost | 4
}

fn read_files(options: Options) -> Trip {
  input.read_trip(io.read_text(options.aircraft.path()), io.read_text(options.flight.path()))
}

fn report(exit: Exit, message: Str) -> u8 {
  io.report(exit.code, "loadplan: {system.unquoted_line(message)}")
}

fn print_sheet(exit: Exit, text: Str) -> u8 {
  io.with_stdout(add => add(text)) catch e {
    return report(:output_lost, "the load sheet is incomplete: {e}")
  }

  exit.code
}

fn main() -> u8 {
  // The search is of the flight that was read, with the effort that was asked for.
  claim before search.find_plan(searched, budget) {
    any cli.read<Options>(_, _, _, _, _) returned asked {
      budget == Budget.for_effort(asked.effort) and read_files(asked) returned searched
    }
  }

  // The sheet that's printed is the one for that search's outcome.
  claim before print_sheet(_, text) {
    any search.find_plan(_, _) returned found { sheet.for_outcome(found, _) returned text }
  }

  // The sheet is asked for in pounds with --pounds, and otherwise in kilograms.
  claim before sheet.for_outcome(_, printed_in) {
    any cli.read<Options>(_, _, _, _, _) returned asked { (printed_in is :pounds) == asked.pounds }
  }

  options = cli.read<Options>("loadplan") catch e { return cli.report(e) }
  trip = read_files(options) catch e {
    return match e {
      io.Error(failure) => report(:bad_input, failure.unquoted())
      input.Mistake(mistake) => {
        file = if mistake.source is :aircraft {
          options.aircraft.text()
        } else {
          options.flight.text()
        }

        report(:bad_input, "{file}: {mistake.message}")
      }
    }
  }

  outcome = search.find_plan(trip, Budget.for_effort(options.effort))
  exit: Exit = match outcome.plan {
    some(plan) => if plan.left_behind.is_empty() { :all_loaded } else { :some_left }
    none => :no_plan
  }

  unit: Unit = if options.pounds { :pounds } else { :kilograms }
  print_sheet(exit, sheet.for_outcome(outcome, unit))
}
