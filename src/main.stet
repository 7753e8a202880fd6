// windshift COURSE
//
// Reads a course, races it, and prints the results.
import cli
import io
import system
import ./course
import ./race
import ./report

// Finds a quick route around a harbor course, and races it against a boat that heads for each buoy.
data Options {
  course: cli.File,  // the course, the weather and the boat, as JSON
}

Options is cli.Cli { course as "COURSE" }

// The ways that a run can fail. Each one holds the message for the user.
type Failure = no_route(Text) | bad_input(Text) | write_failed(Text)

fn run(options: Options) {
  source = io.read(options.course.path()) catch e { fail Failure.bad_input("{e}") }
  harbor = course.parse(source) catch e { fail Failure.bad_input(e.message) }
  outcome = race.run(harbor) else {
    limit = (harbor.time_limit_seconds / 60).with_noun("minute", "minutes")
    fail Failure.no_route("no route was found that finishes within the time limit of {limit}")
  }

  io.with_stdout(add => add(report.results(outcome))) catch e {
    fail Failure.write_failed("the output is incomplete: {e.text()}")
  }
}

// Prints the message on standard error, with any control characters escaped, and returns the code.
fn report_error(exit_code: u8, message: Str) -> u8 {
  io.report(exit_code, "windshift: {system.unquoted_line(message)}")
}

fn main() -> u8 {
  options = cli.read<Options>("windshift") catch e { return cli.report(e) }
  run(options) catch failure {
    return match failure {
      :no_route(message) => report_error(1, message)
      :bad_input(message) => report_error(2, message)
      :write_failed(message) => report_error(3, message)
    }
  }

  0
}
