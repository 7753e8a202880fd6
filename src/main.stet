// windshift COURSE PICTURE [--seconds N]
//
// Reads a course, races it, saves the race as an animated SVG, and prints the results.
import cli
import io
import system
import ./course
import ./picture
import ./race
import ./report

// Finds a quick route around a harbor course, and races it against a boat that heads for each buoy.
data Options {
  course: cli.File,           // the course, the weather and the boat, as JSON
  picture: cli.File,          // where to save the race, as an animated SVG
  seconds: PlaySeconds = 40,  // how long the race takes to play
}

type PlaySeconds = Int where it > 0

Options is cli.Cli {
  course as "COURSE", picture as "PICTURE", seconds as "--seconds N"
}

// The ways that a run can fail. Each one holds the message for the user.
type Failure = no_route(Text) | bad_input(Text) | write_failed(Text)

fn run(options: Options) {
  source = io.read(options.course.path()) catch e { fail Failure.bad_input("{e}") }
  would_overwrite = io.is_same_file(options.course.path(), options.picture.path()) catch e {
    fail Failure.write_failed("{e}")
  }

  if would_overwrite {
    fail Failure.bad_input("the picture would overwrite the course")
  }

  harbor = course.parse(source) catch e { fail Failure.bad_input(e.message) }
  outcome = race.run(harbor) else {
    limit = (harbor.time_limit_seconds / 60).with_noun("minute", "minutes")
    fail Failure.no_route("no route was found that finishes within the time limit of {limit}")
  }

  svg = picture.svg(outcome, options.seconds)
  io.save(options.picture.path(), svg) catch e { fail Failure.write_failed("{e}") }
  io.with_stdout(add => add(report.results(outcome))) catch e {
    fail Failure.write_failed("the output is incomplete: {e.text()}")
  }
}

// Prints the message on standard error, with any control characters escaped, and returns the code.
fn report_error(exit_code: u8, message: Str) -> u8 {
  io.report(exit_code, "windshift: {system.unquoted_line(message)}")
}

fn main() -> u8 {
  options = cli.read<Options>("windshift") catch e { return cli.report(e) }
  run(options) catch failure {
    return match failure {
      :no_route(message) => report_error(1, message)
      :bad_input(message) => report_error(2, message)
      :write_failed(message) => report_error(3, message)
    }
  }

  0
}
