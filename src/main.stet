// The track command: reads a survey, runs the cascade, and prints where the animal probably was.
import cli
import cores
import io
import system
import ./average { Averages, Board }
import ./cascade { Share }
import ./chart { Chart }
import ./closest
import ./estimate
import ./model { Model }
import ./pool { SlotCount }
import ./report
import ./survey { Survey }
import ./team { ThreadCount }
import ./terrain { Place }

// The sum of all the multiplicities has to fit in an Int, however they grow.
type GuessCount = Int where 1 <= it <= 1_000_000_000

// Estimates a tagged animal's route from its detections.
data Options {
  file: cli.File?,                // the survey, which is otherwise read from standard input
  guesses: GuessCount = 100_000,  // how many guessed routes to launch
  pool: SlotCount = 4_000_000,    // the most positions to hold, for particles and their ancestors
  threads: ThreadCount?,          // the most threads to use, which is otherwise one for each core
  seed: Int = 1,                  // where the random numbers start
  route: Bool,                    // print one possible route in place of the table
  map: Bool,                      // also draw where the animal spent its time
  stats: Bool,                    // say on standard error how the pool was used
}

Options is cli.Cli {
  file as "FILE", guesses as "-n --guesses", pool as "-p --pool", threads as "-j --threads"
}

type Failure =
  | no_route(step: Int)
  | pool_too_small(needed: Int)
  | bad_input(Text)
  | lost_output(Text)

fn read_survey(file: cli.File?) -> Survey fails Failure {
  survey.parse(io.reader_or_stdin(file?.path()).read_all()) catch e {
    fail Failure.bad_input("{e}")
  }
}

fn run(options: Options) fails Failure {
  model = Model(read_survey(options.file))
  steps = model.survey.steps
  if options.pool <= steps { fail Failure.pool_too_small(steps + 1) }

  whole = Share { guesses: options.guesses, slots: options.pool }
  threads = min(options.threads else cores.count(), cores.count())
  outcomes = with Averages = Board(steps) { team.run(model, whole, threads, options.seed) }
  if options.stats { io.print_error(report.statistics(outcomes)) }
  if outcomes.all(outcome => outcome.ends.is_empty()) {
    last_step = outcomes.map(outcome => outcome.last_step).max() else panic("a thread ran")
    fail Failure.no_route(last_step)
  }

  var drawing: Chart? = if options.map { Chart(model.survey.terrain) } else { none }
  findings = estimate.each_step(outcomes, model, edit drawing)
  walked: List<Place>? = if options.route {
    closest.find(outcomes, model, findings.estimates.map(likely => likely.place))
  } else {
    none
  }

  _ = take outcomes  // This frees the pools, so that the output doesn't add to their memory.
  picture = if drawing is some(whole_time) { "\n{whole_time.draw(model.survey)}" } else { "" }
  for warning in report.warnings(model.survey, findings) { io.print_error("track: {warning}") }
  rows = if walked is some(places) {
    report.one_route(model.survey, findings, places)
  } else {
    report.location_table(model.survey, findings)
  }

  io.write_stdout(rows + picture) catch e { fail Failure.lost_output("{e}") }
}

fn report_error(exit_code: u8, message: Str) -> u8 {
  io.report(exit_code, "track: {system.unquoted_line(message)}")
}

fn main() -> u8 {
  options = cli.read<Options>("track") catch e { return cli.report(e) }
  run(options) catch failure {
    return match failure {
      :no_route(step) => report_error(
        1,
        "no guessed route survived step {step}: check the survey, "
          + "allow for false detections with `noise`, or raise --guesses and --pool",
      )
      :pool_too_small(needed) => report_error(2, "--pool needs {needed} slots for one whole route")
      :bad_input(message) => report_error(2, message)
      :lost_output(message) => report_error(3, "the output is incomplete: {message}")
    }
  }

  0
}
