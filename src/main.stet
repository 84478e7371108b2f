// The command: its arguments, its files and its exit codes.
import cli
import io
import system
import ./network { Network }
import ./network_file
import ./review { Review }
import ./session
import ./snooping { Criteria, CriticalValue, Floor }

// Finds the bad readings in a survey control network, one rejection at a time.
data Options {
  network: cli.File,  // the points, angles and distances
  critical: CriticalValue = snooping.default_critical,  // propose normalized residuals above this
  floor: Floor = snooping.default_floor,  // test only observations with more redundancy than this
}

Options is cli.Cli { network as "NETWORK" }

// The review can't begin, for the reason in the message.
type CannotStart { message: Text }

fn read_network(file: cli.File) -> Network {
  text = io.read_text(file.path()) catch e { fail CannotStart { message: "{e}" } }
  network_file.parse(text) catch e { fail CannotStart { message: "line {e.line}: {e.message}" } }
}

fn report_error(exit_code: u8, message: Str) -> u8 {
  io.report(exit_code, "blunder-review: {system.unquoted_line(message)}")
}

fn main() -> u8 {
  options = cli.read<Options>("blunder-review") catch e { return cli.report(e) }
  survey = read_network(options.network) catch e { return report_error(2, e.message) }
  criteria = Criteria { critical: options.critical, floor: options.floor }
  review = Review.new(survey, criteria) catch e { return report_error(2, e.explain(survey)) }
  session.run(review)
  0
}
