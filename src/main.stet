// The command: its arguments, its files and its exit codes.
import cli
import file_details
import io
import system
import unix { FileInfo }
import user
import ./dialog
import ./network { Network }
import ./network_file
import ./rejection_list { Destination, IsNetwork, NetworkFile }
import ./review { Review }
import ./session
import ./snooping { Criteria, CriticalValue, Floor }

// Saving the list is the only way that a file is changed. What the pager does is its own affair.
claim never uses files except [files.read, Destination.save, user.any_pager]

// Finds the bad readings in a survey control network, one rejection at a time.
data Options {
  network: cli.File,  // the points, angles and distances
  rejections: cli.File,  // where to save the rejections, as CSV
  replace: Bool,  // save over REJECTIONS if it exists
  critical: CriticalValue = snooping.default_critical,  // propose normalized residuals above this
  floor: Floor = snooping.default_floor,  // test only observations with more redundancy than this
}

Options is cli.Cli { network as "NETWORK", rejections as "REJECTIONS" }

// The review can't begin, for the reason in the message.
type CannotStart { message: Text }

fn read_network(file: cli.File) -> Network {
  text = io.read_text(file.path()) catch e { fail CannotStart { message: "{e}" } }
  network_file.parse(text) catch e { fail CannotStart { message: "line {e.line}: {e.message}" } }
}

fn check_folder(list: cli.File) {
  path = list.path()

  // A path that ends in . or .. has no name, and can only be a folder.
  if path.name() is none or io.stat(path)?.kind is some(:folder) {
    fail CannotStart { message: "{list} is a folder, and the list needs a file's name" }
  }

  if not has_folder(path) {
    fail CannotStart { message: "the folder for {list} is missing, or isn't a folder" }
  }
}

// Says whether there's a folder to hold a file at this path.
fn has_folder(path: Path) -> Bool {
  if io.stat(path) is not none { return true }

  // A save goes where a link leads. One into a missing folder can't be followed, and is denied.
  var target = copy path
  if io.exists(path) {
    target = file_details.resolve_link(path) catch io.Error { reason: :denied | :not_folder, .. } {
      return false
    }
  }

  // The limits in package.stet list the file and not its folder, so `io.stat` can't look at that.
  not target.display().ends_with("/")
    and FileInfo.open_parent(target, :read) is not :failed(:missing | :not_folder)
}

// A name that can't be used is best refused before the engineer has done any work.
fn choose_destination(options: Options) -> Destination {
  claim if succeeds {
    result.path == options.rejections.path()
      and result.network.path == options.network.path()
      and result.may_replace == options.replace
  }

  {
    check_folder(options.rejections)
    path = options.network.path()
    destination = Destination {
      path: options.rejections.path(),
      may_replace: options.replace,
      network: NetworkFile { path, opened: io.open(path) },
    }

    if destination.is_network() { fail CannotStart { message: "{IsNetwork {}}" } }
    if io.exists(destination.path) and not options.replace {
      fail CannotStart { message: "{options.rejections} exists. To save over it, pass --replace" }
    }

    destination
  } catch io.Error(e) {
    fail CannotStart { message: "{e}" }
  }
}

fn report_error(exit_code: u8, message: Str) -> u8 {
  io.report(exit_code, "blunder-review: {system.unquoted_line(message)}")
}

fn main() -> u8 {
  // The review is of the file that was named, by the engineer's own critical value and floor.
  claim before session.run(review, _) {
    any cli.read<Options>(_, _, _, _, _) returned options {
      review.criteria.critical == options.critical
        and review.criteria.floor == options.floor
        and review.steps.is_empty()
        and any read_network(file) returned survey {
          identical(file, options.network) and identical(survey, review.survey)
        }
    }
  }

  // The list goes to the file that was named, and replaces one only if the engineer said so.
  claim before session.run(_, destination) {
    any cli.read<Options>(_, _, _, _, _) returned options {
      destination.path == options.rejections.path()
        and destination.network.path == options.network.path()
        and destination.may_replace == options.replace
    }
  }

  claim before session.run(_, destination) {
    any choose_destination(_) returned chosen { identical(chosen, destination) }
  }

  // A review that's refused at the start changes no file, and doesn't even make one to try the
  // name.
  claim never uses files except [files.read, session.run]
  claim if result == 2 { session.run never called }

  options = cli.read<Options>("blunder-review") catch e { return cli.report(e) }
  survey = read_network(options.network) catch e { return report_error(2, e.message) }
  destination = choose_destination(options) catch e { return report_error(2, e.message) }
  criteria = Criteria { critical: options.critical, floor: options.floor }
  var review = Review.new(survey, criteria) catch e { return report_error(2, e.explain(survey)) }
  ending = dialog.shielded(() => session.run(edit review, destination)) catch lost {
    return report_error(1, "nothing was saved: {lost.cause}")
  }

  match ending {
    :saved | :quit => 0
    :cut_short => report_error(1, "the input ended, and nothing was saved")
  }
}
