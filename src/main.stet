// The command: its arguments, its files and its exit codes.
import cli
import io
import system
import user
import ./dialog
import ./network { Network }
import ./network_file
import ./review { Review }
import ./saving { Destinations }
import ./session
import ./snooping { Criteria, CriticalValue, Floor }

// Saving the list and the cleaned network are the only ways that a file is changed. What the pager
// does is its own affair.
claim never uses files except [
  files.read,
  Destinations.save_list,
  Destinations.save_cleaned,
  user.any_pager,
]

// Finds the bad readings in a survey control network, one rejection at a time.
data Options {
  network: cli.File,  // the points, angles and distances
  rejections: cli.File,  // where to save the rejections, as CSV
  clean: cli.File?,  // also save the cleaned network, as FILE
  replace: Bool,  // save over REJECTIONS or FILE if it exists
  critical: CriticalValue = snooping.default_critical,  // propose normalized residuals above this
  floor: Floor = snooping.default_floor,  // test only observations with more redundancy than this
}

Options is cli.Cli {
  network as "NETWORK", rejections as "REJECTIONS", clean as "--clean FILE"
}

// The review can't begin, for the reason in the message.
type CannotStart { message: Text }

// Returns the file's text, and the network that it describes.
fn read_network(file: cli.File) -> (Text, Network) {
  claim if succeeds {
    (any io.read_text(path, _) returned text { path == file.path() and text == result.0 })
      and any network_file.parse(text) returned survey {
        text == result.0 and identical(survey, result.1)
      }
  }

  text = io.read_text(file.path()) catch e { fail CannotStart { message: "{e}" } }
  survey = network_file.parse(text) catch e {
    fail CannotStart { message: "line {e.line}: {e.message}" }
  }

  (text, survey)
}

fn report_error(exit_code: u8, message: Str) -> u8 {
  io.report(exit_code, "blunder-review: {system.unquoted_line(message)}")
}

fn main() -> u8 {
  // The review is of the file that was named, by the engineer's own critical value and floor.
  claim before session.run(review, _) {
    any cli.read<Options>(_, _, _, _, _) returned options {
      review.criteria.critical == options.critical
        and review.criteria.floor == options.floor
        and review.steps.is_empty()
        and any read_network(file) returned (_, survey) {
          identical(file, options.network) and identical(survey, review.survey)
        }
    }
  }

  // The files go where they were named, and replace others only if the engineer said so.
  claim before session.run(_, destinations) {
    any cli.read<Options>(_, _, _, _, _) returned options {
      destinations.list == options.rejections.path()
        and destinations.network.path == options.network.path()
        and destinations.may_replace == options.replace
    }
  }

  claim before session.run(_, destinations) {
    any saving.choose(_, _, _, _, _) returned chosen { identical(chosen, destinations) }
  }

  // There's a cleaned network just if one was named, and it's made from the text that's reviewed.
  claim before session.run(review, destinations) {
    any cli.read<Options>(_, _, _, _, _) returned options {
      any read_network(_) returned (text, survey) {
        identical(survey, review.survey)
          and saving.is_as_asked(destinations.cleaned, options.clean, text)
      }
    }
  }

  // A review that's refused at the start changes no file, and doesn't even make one to try the
  // name.
  claim never uses files except [files.read, session.run]
  claim if result == 2 { session.run never called }

  options = cli.read<Options>("blunder-review") catch e { return cli.report(e) }
  (text, survey) = read_network(options.network) catch e { return report_error(2, e.message) }
  destinations = saving.choose(
    options.network,
    text,
    list: options.rejections,
    cleaned: options.clean,
    may_replace: options.replace,
  ) catch e {
    return report_error(2, e.message)
  }

  criteria = Criteria { critical: options.critical, floor: options.floor }
  var review = Review.new(survey, criteria) catch e { return report_error(2, e.explain(survey)) }
  ending = dialog.shielded(() => session.run(edit review, destinations)) catch lost {
    return report_error(1, "nothing was saved: {lost.cause}")
  }

  match ending {
    :saved | :quit => 0
    :list_only(cause) => report_error(1, "the cleaned network wasn't saved: {cause}")
    :cut_short => report_error(1, "the input ended, and nothing was saved")
  }
}
