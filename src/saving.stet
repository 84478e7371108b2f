// Where the list and the cleaned network may be saved. Their names are checked before the review
// begins, and again as each is written, since files can be moved and links made in the meantime.
import cli
import file_details
import io
import unix { FileInfo }
import ./cleaned_network
import ./rejection_list
import ./review { Review }

// Where a review's files go, and what they mustn't replace.
pub data Destinations {
  list: Path,
  cleaned: CleanedFile?,
  may_replace: Bool,
  network: ReviewedFile,
}

pub data CleanedFile {
  name: Text,  // As the engineer typed it.
  path: Path,
  original: Text,  // The network's text, as it was read at the start.
}

// The file that the network was read from. `opened` tells it by its identity, in case it's renamed
// during the review. While it's open, no other file can be given that identity.
pub data ReviewedFile { path: Path, opened: io.File }

// The files that a review saves. A refusal calls each by its name, or by what it would hold.
pub table Output | title: LogLine        | contents: LogLine {
  list           | "the list"            | "the rejections"
  cleaned        | "the cleaned network" | "the cleaned network"
}

// A name leads to a file that's never saved over, even with --replace.
pub type Clash = with_network(Output) | with_list

Clash is Shown {
  fn text(self) -> LogLine {
    match self {
      :with_network(output) => "{output.contents} can't be saved over the network"
      :with_list => "the cleaned network can't be saved over the list"
    }
  }
}

// A name is refused before the review begins, for the reason in the message.
pub data BadName { message: Text }

// A name that can't be used is best refused before the engineer has done any work. `original` is
// the text that was read from `network`.
pub fn choose(
  network: cli.File,
  original: Str,
  list: cli.File,
  cleaned: cli.File?,
  may_replace: Bool,
) -> Destinations {
  claim if succeeds {
    result.list == list.path()
      and is_as_asked(result.cleaned, cleaned, original)
      and result.may_replace == may_replace
      and result.network.path == network.path()
  }

  {
    check_folder(list, :list)
    reviewed = ReviewedFile { path: network.path(), opened: io.open(network.path()) }
    check_may_save_over(list, :list, reviewed, may_replace)
    if cleaned is some(file) {
      check_folder(file, :cleaned)
      check_may_save_over(file, :cleaned, reviewed, may_replace)
      if is_one_place(list.path(), file.path()) { fail BadName { message: "{Clash.with_list}" } }
    }

    Destinations {
      list: list.path(),
      cleaned: cleaned.map(file => CleanedFile { name: file.text(), path: file.path(), original }),
      may_replace,
      network: reviewed,
    }
  } catch io.Error(e) {
    fail BadName { message: "{e}" }
  }
}

pub spec fn is_as_asked(cleaned: CleanedFile?, asked: cli.File?, original: Str) -> Bool {
  named = asked else return cleaned is none
  cleaned is some(file) and file.path == named.path() and file.original == original
}

fn check_folder(file: cli.File, output: Output) {
  path = file.path()

  // A path that ends in . or .. has no name, and can only be a folder.
  if path.name() is none or io.stat(path)?.kind is some(:folder) {
    fail BadName { message: "{file} is a folder, and {output.title} needs a file's name" }
  }

  if not has_folder(path) {
    fail BadName { message: "the folder for {file} is missing, or isn't a folder" }
  }
}

// Says whether there's a folder to hold a file at this path.
fn has_folder(path: Path) -> Bool {
  if io.stat(path) is not none { return true }

  // A save goes where a link leads. One into a missing folder can't be followed, and is denied.
  var target = copy path
  if io.exists(path) {
    target = file_details.resolve_link(path) catch io.Error { reason: :denied | :not_folder, .. } {
      return false
    }
  }

  // The limits in package.stet list the file and not its folder, so `io.stat` can't look at that.
  not target.display().ends_with("/")
    and FileInfo.open_parent(target, :read) is not :failed(:missing | :not_folder)
}

fn check_may_save_over(file: cli.File, output: Output, network: ReviewedFile, may_replace: Bool) {
  if network.is_at(file.path()) { fail BadName { message: "{Clash.with_network(output)}" } }
  if io.exists(file.path()) and not may_replace {
    fail BadName { message: "{file} exists. To save over it, pass --replace" }
  }
}

// Says whether these paths lead to one file, by any kind of link. It needn't be there yet.
fn is_one_place(first: Path, second: Path) -> Bool {
  if io.is_same_file(first, second) { return true }

  (one, other) = (file_details.resolve_link(first), file_details.resolve_link(second))
  io.is_within(one, other) and io.is_within(other, one)
}

// Says whether this path leads to the network's file.
fn ReviewedFile.is_at(self, path: Path) -> Bool {
  claim if succeeds and not result {
    any io.is_same_file(first, second) returned false { first == @path and second == path }
  }

  if io.is_same_file(@path, path) { return true }
  io.stat(path) is some(now) and now.is_same_file(@opened.stat())
}

pub fn Destinations.save_list(self, review: Review) {
  // Success means that this review's list has been written, and nothing else.
  claim never uses files except [Destinations.write]
  claim if succeeds { Destinations.write returned _ }
  claim before Destinations.write(destinations, _, path, written) {
    identical(destinations, self)
      and path == @list
      and last rejection_list.render(rendered) returned text
      and identical(rendered, review)
      and written == "\u{feff}{text}"
  }

  // Without a byte-order mark, Excel garbles letters that aren't ASCII.
  @write(:list, @list, "\u{feff}{rejection_list.render(review)}")
}

// The list has to be saved first, so that its file is there to be compared with this one.
pub fn Destinations.save_cleaned(self, file: CleanedFile, review: Review) {
  // Success means that this review's cleaned network has been written, and nothing else.
  claim never uses files except [Destinations.write]
  claim if succeeds { Destinations.write returned _ }
  claim before Destinations.write(destinations, output, path, written) {
    identical(destinations, self)
      and output is :cleaned
      and path == file.path
      and last cleaned_network.render(source, rendered) returned text
      and source == file.original
      and identical(rendered, review)
      and written == text
  }

  @write(:cleaned, file.path, cleaned_network.render(file.original, review))
}

fn Destinations.write(self, output: Output, path: Path, text: Str) {
  claim if not @may_replace { io.save never called }

  // The only call that can replace a file is made after a fresh look at what that file is.
  claim never uses files except [files.read, io.save, io.save_new]
  claim before io.save(_, _) {
    last ReviewedFile.is_at(asked, at) returned false and identical(asked, @network) and at == path
  }

  claim before io.save(_, _) {
    output is :list
      or (last io.is_same_file(first, second) returned false and first == @list and second == path)
  }

  // Success means that this text has been written there, and nothing else.
  claim before io.save(to, bytes) { to == path and bytes == text.bytes }
  claim before io.save_new(to, bytes) { to == path and bytes == text.bytes }
  claim if succeeds { io.save returned _ or io.save_new returned _ }

  if @network.is_at(path) { fail Clash.with_network(output) }
  if output is :cleaned and io.is_same_file(@list, path) { fail Clash.with_list }
  if @may_replace { io.save(path, text) } else { io.save_new(path, text) }
}
