// The command: its arguments, its files and its exit codes.
import cli
import file_details
import io
import system
import unix { FileInfo }
import user
import ./cleaned_network { CleanedFile, IsList }
import ./dialog
import ./network { Network }
import ./network_file
import ./rejection_list { Destination, IsNetwork, NetworkFile, Output }
import ./review { Review }
import ./session
import ./snooping { Criteria, CriticalValue, Floor }

// Saving the list and the cleaned network are the only ways that a file is changed. What the pager
// does is its own affair.
claim never uses files except [files.read, Destination.save, CleanedFile.save, user.any_pager]

// Finds the bad readings in a survey control network, one rejection at a time.
data Options {
  network: cli.File,  // the points, angles and distances
  rejections: cli.File,  // where to save the rejections, as CSV
  clean: cli.File?,  // also save the cleaned network, as FILE
  replace: Bool,  // save over REJECTIONS or FILE if it exists
  critical: CriticalValue = snooping.default_critical,  // propose normalized residuals above this
  floor: Floor = snooping.default_floor,  // test only observations with more redundancy than this
}

Options is cli.Cli {
  network as "NETWORK", rejections as "REJECTIONS", clean as "--clean FILE"
}

// The review can't begin, for the reason in the message.
type CannotStart { message: Text }

// Returns the file's text, and the network that it describes.
fn read_network(file: cli.File) -> (Text, Network) {
  claim if succeeds {
    (any io.read_text(path, _) returned text { path == file.path() and text == result.0 })
      and any network_file.parse(text) returned survey {
        text == result.0 and identical(survey, result.1)
      }
  }

  text = io.read_text(file.path()) catch e { fail CannotStart { message: "{e}" } }
  survey = network_file.parse(text) catch e {
    fail CannotStart { message: "line {e.line}: {e.message}" }
  }

  (text, survey)
}

fn check_folder(file: cli.File, output: Output) {
  path = file.path()

  // A path that ends in . or .. has no name, and can only be a folder.
  if path.name() is none or io.stat(path)?.kind is some(:folder) {
    fail CannotStart { message: "{file} is a folder, and {output.title} needs a file's name" }
  }

  if not has_folder(path) {
    fail CannotStart { message: "the folder for {file} is missing, or isn't a folder" }
  }
}

// Says whether there's a folder to hold a file at this path.
fn has_folder(path: Path) -> Bool {
  if io.stat(path) is not none { return true }

  // A save goes where a link leads. One into a missing folder can't be followed, and is denied.
  var target = copy path
  if io.exists(path) {
    target = file_details.resolve_link(path) catch io.Error { reason: :denied | :not_folder, .. } {
      return false
    }
  }

  // The limits in package.stet list the file and not its folder, so `io.stat` can't look at that.
  not target.display().ends_with("/")
    and FileInfo.open_parent(target, :read) is not :failed(:missing | :not_folder)
}

fn check_may_save_over(file: cli.File, output: Output, network: NetworkFile, may_replace: Bool) {
  if network.is_at(file.path()) { fail CannotStart { message: "{IsNetwork { output }}" } }
  if io.exists(file.path()) and not may_replace {
    fail CannotStart { message: "{file} exists. To save over it, pass --replace" }
  }
}

// A name that can't be used is best refused before the engineer has done any work.
fn choose_destination(options: Options) -> Destination {
  claim if succeeds {
    result.path == options.rejections.path()
      and result.network.path == options.network.path()
      and result.may_replace == options.replace
  }

  {
    check_folder(options.rejections, :list)
    path = options.network.path()
    destination = Destination {
      path: options.rejections.path(),
      may_replace: options.replace,
      network: NetworkFile { path, opened: io.open(path) },
    }

    check_may_save_over(options.rejections, :list, destination.network, options.replace)
    destination
  } catch io.Error(e) {
    fail CannotStart { message: "{e}" }
  }
}

fn choose_cleaned(options: Options, list: Destination, original: Str) -> CleanedFile? {
  claim if succeeds { is_as_asked(result, options, original) }

  file = try options.clean
  {
    check_folder(file, :cleaned)
    check_may_save_over(file, :cleaned, list.network, options.replace)
    if is_one_place(list.path, file.path()) { fail CannotStart { message: "{IsList {}}" } }
  } catch io.Error(e) {
    fail CannotStart { message: "{e}" }
  }

  CleanedFile { name: file.text(), path: file.path(), original }
}

spec fn is_as_asked(cleaned: CleanedFile?, options: Options, original: Str) -> Bool {
  named = options.clean else return cleaned is none
  cleaned is some(file) and file.path == named.path() and file.original == original
}

// Says whether these paths lead to one file, by any kind of link. It needn't be there yet.
fn is_one_place(first: Path, second: Path) -> Bool {
  if io.is_same_file(first, second) { return true }

  (one, other) = (file_details.resolve_link(first), file_details.resolve_link(second))
  io.is_within(one, other) and io.is_within(other, one)
}

fn report_error(exit_code: u8, message: Str) -> u8 {
  io.report(exit_code, "blunder-review: {system.unquoted_line(message)}")
}

fn main() -> u8 {
  // The review is of the file that was named, by the engineer's own critical value and floor.
  claim before session.run(review, _, _) {
    any cli.read<Options>(_, _, _, _, _) returned options {
      review.criteria.critical == options.critical
        and review.criteria.floor == options.floor
        and review.steps.is_empty()
        and any read_network(file) returned (_, survey) {
          identical(file, options.network) and identical(survey, review.survey)
        }
    }
  }

  // The list goes to the file that was named, and replaces one only if the engineer said so.
  claim before session.run(_, destination, _) {
    any cli.read<Options>(_, _, _, _, _) returned options {
      destination.path == options.rejections.path()
        and destination.network.path == options.network.path()
        and destination.may_replace == options.replace
    }
  }

  claim before session.run(_, destination, _) {
    any choose_destination(_) returned chosen { identical(chosen, destination) }
  }

  // There's a cleaned network just if one was named, and it's made from the text that's reviewed.
  claim before session.run(review, _, cleaned) {
    any cli.read<Options>(_, _, _, _, _) returned options {
      any read_network(_) returned (text, survey) {
        identical(survey, review.survey) and is_as_asked(cleaned, options, text)
      }
    }
  }

  // A review that's refused at the start changes no file, and doesn't even make one to try the
  // name.
  claim never uses files except [files.read, session.run]
  claim if result == 2 { session.run never called }

  options = cli.read<Options>("blunder-review") catch e { return cli.report(e) }
  (text, survey) = read_network(options.network) catch e { return report_error(2, e.message) }
  destination = choose_destination(options) catch e { return report_error(2, e.message) }
  cleaned = choose_cleaned(options, destination, text) catch e { return report_error(2, e.message) }
  criteria = Criteria { critical: options.critical, floor: options.floor }
  var review = Review.new(survey, criteria) catch e { return report_error(2, e.explain(survey)) }
  ending = dialog.shielded(() => session.run(edit review, destination, cleaned)) catch lost {
    return report_error(1, "nothing was saved: {lost.cause}")
  }

  match ending {
    :saved | :quit => 0
    :list_only(cause) => report_error(1, "the cleaned network wasn't saved: {cause}")
    :cut_short => report_error(1, "the input ended, and nothing was saved")
  }
}
