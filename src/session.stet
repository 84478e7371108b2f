// The conversation with the engineer.
import io
import printf
import ./adjustment { Fit }
import ./cleaned_network { CleanedFile }
import ./control
import ./dialog
import ./rejection_list { Destination }
import ./report { decimal }
import ./review { Review }
import ./screening
import ./snooping { Suspect }

const max_warnings_in_view = 5

// Each is typed as its name or its first letter.
table Command | label: Str {
  yes         | "[y]es"
  no          | "[n]o"
  fixed       | "[f]ixed points"
  back        | "[b]ack"
  report      | "[r]eport"
  save        | "[s]ave and finish"
  quit        | "[q]uit"
}

// `list_only` means that the list was saved, but the cleaned network couldn't be. `cut_short` means
// that the input ended before the engineer chose to save or quit.
pub type Ending = saved | list_only(cause: Text) | quit | cut_short

pub fn run(edit review: Review, destination: Destination, cleaned: CleanedFile?) -> Ending {
  // Nothing is rejected unless the engineer's last command was yes.
  claim before Review.reject(_, _) { last read_command returned some(:yes) }

  // That yes was about this very state, so it can't be used twice or for another proposal.
  claim before Review.reject(rejecting, _) {
    last ask_command(shown) returned some(:yes) and identical(shown, rejecting)
  }

  // The reason that's kept is the answer that was just given.
  claim before Review.reject(_, note) {
    last dialog.ask("Your reason, if you know one?") returned :text(typed) and note == typed.trim()
  }

  // A point is set free only if the engineer has asked for this state's fixed points, and then
  // typed its name.
  claim before Review.set_free(freeing, point, _) {
    last ask_command(shown) returned some(:fixed)
      and identical(shown, freeing)
      and last dialog.ask("Which point do you want to set free, if any?") returned :text(typed)
      and freeing.survey.points[point].name == typed.trim()
  }

  claim before Review.set_free(_, _, note) {
    last dialog.ask("Your reason, if you know one?") returned :text(typed) and note == typed.trim()
  }

  // A step is undone only when the engineer asks for that, and only the one that they were shown.
  claim before Review.go_back(undoing) {
    last ask_command(shown) returned some(:back) and identical(shown, undoing)
  }

  claim if succeeds and result is :saved | :list_only(_) { Destination.save returned _ }
  claim if succeeds and result is :saved { cleaned is none or CleanedFile.save returned _ }

  // What's saved is the state that the engineer was looking at, and it goes where they asked.
  claim before Destination.save(to, saving) {
    identical(to, destination)
      and last ask_command(shown) returned some(:save)
      and identical(shown, saving)
  }

  // The cleaned network is saved only once the list has been, and is of the same state.
  claim before CleanedFile.save(file, cleaning, list) {
    identical(some(file), cleaned)
      and last Destination.save(to, saved) returned _
      and identical(to, list)
      and identical(saved, cleaning)
  }

  claim if fails or result is :quit | :cut_short { CleanedFile.save never called }

  // Quitting drops no step unless the engineer has just agreed to that.
  claim if succeeds and result is :quit {
    last ask_command(shown) returned some(:quit) and (shown.steps.is_empty() or just_said_yes())
  }

  // However else it ends, any steps are printed, so that the work can be recovered.
  claim if fails or result is :cut_short {
    review.steps.is_empty() or (last print_list(printed) returned _ and identical(printed, review))
  }

  show_report(review)
  {
    while ask_command(review) is some(command) {
      match command {
        :yes => reject(edit review)
        :no => review.decline() catch _ { panic("no is only offered with a proposal") }
        :fixed => offer_fixed_points(edit review)
        :back => go_back(edit review)
        :report => show_report(review)
        :save => if save(review, destination) { return save_cleaned(review, destination, cleaned) }
        :quit => if confirm_quit(review) { return :quit }
      }
    }
  } catch lost {
    if not review.steps.is_empty() { print_list(review) }
    fail lost
  }

  if not review.steps.is_empty() { print_list(review) }
  :cut_short
}

fn show_report(review: Review) {
  dialog.page(report.render(review.survey, review.current, review.criteria))
}

fn available_commands(review: Review) -> List<Command> {
  Command.all.filter(command => match command {
    :yes | :no => review.proposal() is not none
    :fixed => not review.current.trials.is_empty()
    :back => review.can_go_back()
    :report | :save | :quit => true
  })
}

// Says where the review stands, and asks what to do. Returns none if the input has ended.
fn ask_command(review: Review) -> Command? {
  claim before read_command(_) {
    last Console.print(text) returned _
      and text == with_reminder("\n{status(review)}{point_warnings(review)}", review)
  }

  // However many warnings there are, the proposal is named near the choices.
  claim before read_command(_) {
    last Console.print(text) returned _ and keeps_proposal_in_view(text, review)
  }

  claim if succeeds { last read_command returned command and command == result }

  Console.print(with_reminder("\n{status(review)}{point_warnings(review)}", review))
  read_command(available_commands(review))
}

// Repeats the proposal's first line if the warnings could push it off the screen. Each line of
// `text` begins with a line break, and the first three are the proposal's own.
fn with_reminder(text: Str, review: Review) -> Text {
  claim result.starts_with(text)

  if review.proposal() is some(suspect) and text.count("\n") > 3 + max_warnings_in_view {
    return "{text}\n{headline(review, suspect)}"
  }

  text
}

// The question is the text's last line, or else its first with at most seven after it.
spec fn keeps_proposal_in_view(text: Str, review: Review) -> Bool {
  suspect = review.proposal() else return true
  line = "\nStep {review.steps.size + 1}: reject {review.survey.cite(suspect.fit.observation)}?"
  text.ends_with(line) or (text.starts_with(line) and text.count("\n") <= 8)
}

fn read_command(available: [Command]) -> Command? {
  claim if succeeds and result is some(:yes) { just_said_yes() }

  question = "{available.map(command => command.label).join(", ")}?"
  loop {
    match dialog.ask(question) {
      :text(typed) => {
        word = typed.trim().lower_ascii()
        found = available.first_where(each => word == each.name or word == each.name[..1])
        if found is some(command) { return command }
        if not word.is_empty() { Console.print("That isn't one of the choices.") }
      }
      :interrupted => return :quit
      :eof => return none
    }
  }
}

spec fn just_said_yes() -> Bool {
  last dialog.ask returned :text(typed)
    and (typed.trim().lower_ascii() == "y" or typed.trim().lower_ascii() == "yes")
}

fn status(review: Review) -> Text {
  // The question names the proposal, which is what `Review.reject` takes out.
  claim if review.proposal() is some(suspect) {
    result.starts_with(
      "Step {review.steps.size + 1}: reject {review.survey.cite(suspect.fit.observation)}?"
    )
  }

  // The engineer is never asked to reject a reading with no word of one that looks as bad or worse.
  claim if review.proposal() is some(suspect) {
    every fit in review.current.fits {
      if looks_as_bad(fit, suspect) { result.contains(review.survey.cite(fit.observation)) }
    }
  }

  claim if review.proposal() is none and not review.is_declined {
    result == completion_text(review)
  }

  if review.proposal() is some(suspect) { return proposal_text(review, suspect) }

  if review.is_declined {
    return "You kept the worst observation, so testing stops here. It distorts the others' residuals."
  }

  completion_text(review)
}

// Says whether another observation's normalized residual is at least as large, ignoring sign.
spec fn looks_as_bad(fit: Fit, suspect: Suspect) -> Bool {
  fit.observation != suspect.fit.observation
    and fit.normalized is some(w)
    and suspect.fit.normalized is some(own)
    and w.abs() >= own.abs()
}

fn completion_text(review: Review) -> Text {
  proved require every fit in review.current.fits { not snooping.is_outlier(fit, review.criteria) }

  // It counts all that don't exceed the engineer's floor, and not just those with no redundancy.
  claim {
    skipped = review.current.fits.count(fit => not (fit.redundancy > review.criteria.floor))
    warning = "Too little redundancy to test: {skipped} of {review.current.fits.size}."
    if skipped > 0 { result.ends_with(warning) }
  }

  fits = review.current.fits
  untested = fits.count(fit => not review.criteria.can_test(fit))
  done = "Testing is complete: no tested observation is above {review.criteria.critical}."
  if untested == 0 { return done }
  "{done}\nToo little redundancy to test: {untested} of {fits.size}."
}

fn proposal_text(review: Review, suspect: Suspect) -> Text {
  proved require snooping.is_worst_outlier(suspect, review.current.fits, review.criteria)
  claim every fit in review.current.fits {
    if looks_as_bad(fit, suspect) { result.contains(review.survey.cite(fit.observation)) }
  }

  lines = evidence(review, suspect) + warnings(review, suspect)
  "{headline(review, suspect)}\n" + lines.join("\n")
}

fn headline(review: Review, suspect: Suspect) -> Text {
  "Step {review.steps.size + 1}: reject {review.survey.cite(suspect.fit.observation)}?"
}

fn evidence(review: Review, suspect: Suspect) -> List<Text> {
  (survey, fit) = (review.survey, suspect.fit)
  unit = survey.observations[fit.observation].measurement.unit()

  // Only the share of an error that the redundancy number gives shows in the residual.
  error = -fit.residual / fit.redundancy / unit.scale
  direction = if error > 0.0 { "large" } else { "small" }

  [
    "  Normalized residual {report.normalized_text(fit)}, redundancy {decimal(fit.redundancy, 3)}.",
    "  The reading looks {decimal(error.abs(), 1)} {unit.symbol} too {direction}.",
  ]
}

// Names the other readings that may be the bad one.
fn warnings(review: Review, suspect: Suspect) -> List<Text> {
  proved require snooping.is_worst_outlier(suspect, review.current.fits, review.criteria)
  claim every fit in review.current.fits {
    if looks_as_bad(fit, suspect) {
      any line in result { line.contains(review.survey.cite(fit.observation)) }
    }
  }

  (survey, fits) = (review.survey, review.current.fits)

  // One that's equal is a rival. One that's larger still is untested, or it would be the proposal.
  prove 0.999 * suspect.size <= suspect.size <= 1.001 * suspect.size
  alike = snooping.rivals(suspect, fits).map(rival => alike_line(survey.cite(rival.observation)))
  worse = snooping.worse_untested(suspect, fits, review.criteria)
    .map(each => worse_line(survey.cite(each.observation)))

  var lines = alike + worse
  if screening.check_first(survey, suspect, fits) is some(far) {
    lines.push("  Check {survey.cite(far)} first: it's far from the file's coordinates.")
  }

  lines
}

fn alike_line(cited: Str) -> Text {
  claim result.contains(cited)

  "  The test can't tell it from {cited}."
}

fn worse_line(cited: Str) -> Text {
  claim result.contains(cited)

  "  It may be dragged by {cited}, which is untested but looks worse."
}

// Returns a line for each suspect fixed point. Each begins with a line break, to follow the status.
fn point_warnings(review: Review) -> Text {
  claim every trial in review.current.trials {
    if control.is_suspect(trial, review.current.fits, review.criteria) {
      result.contains(point_line(review.survey.points[trial.point].name))
    }
  }

  control.suspects(review.current.trials, review.current.fits, review.criteria)
    .map(point => point_line(review.survey.points[point].name))
    .join("")
}

fn point_line(name: Str) -> Text {
  "\n  Fixed point {name} may be wrong. Type f to see its test."
}

fn reject(edit review: Review) {
  :text(note) = dialog.ask("Your reason, if you know one?") else {
    Console.print("Nothing was rejected.")
    return
  }

  review.reject(note.trim()) catch refusal {
    :unsolvable(cause) = refusal else panic("yes is only offered with a proposal")
    Console.print("Refused. Without it, {cause.explain(review.survey)}.")
    return
  }

  show_report(review)
}

fn offer_fixed_points(edit review: Review) {
  Console.print(report.fixed_point_table(review.survey, review.current, review.criteria).trim_end())
  answer = dialog.ask("Which point do you want to set free, if any?")
  name = if answer is :text(typed) { typed.trim() } else { "" }
  if name.is_empty() {
    Console.print("Nothing was set free.")
    return
  }

  trial = review.current.trials.first_where(
    each => review.survey.points[each.point].name == name
  ) else {
    Console.print("That isn't a fixed point.")
    return
  }

  set_free(edit review, trial.point)
}

fn set_free(edit review: Review, point: Size) {
  :text(note) = dialog.ask("Your reason, if you know one?") else {
    Console.print("Nothing was set free.")
    return
  }

  review.set_free(point, note.trim()) catch refusal {
    :unsolvable(cause) = refusal else panic("only a point that was tried can be named")
    Console.print("Refused. With it free, {cause.explain(review.survey)}.")
    return
  }

  show_report(review)
}

fn go_back(edit review: Review) {
  if not review.go_back() { panic("back is only offered after a step") }
  show_report(review)
}

// Returns false if it couldn't, and then prints the list so that the work isn't lost.
fn save(review: Review, destination: Destination) -> Bool {
  destination.save(review) catch e {
    print_list(review)
    io.print_error("That list wasn't saved: {e}")
    return false
  }

  Console.print("Saved {step_count(review)}.")
  true
}

fn save_cleaned(review: Review, list: Destination, cleaned: CleanedFile?) -> Ending {
  file = cleaned else return :saved
  file.save(review, list) catch e { return :list_only("{e}") }
  Console.print("Saved the cleaned network as {file.name}.")
  :saved
}

fn print_list(review: Review) {
  for line in rejection_list.render(review).lines() {
    Console.print(printf.replace_control_chars(line))
  }
}

fn confirm_quit(review: Review) -> Bool {
  claim if succeeds { result == (review.steps.is_empty() or just_said_yes()) }

  if review.steps.is_empty() { return true }
  answer = dialog.ask("Quit without saving {step_count(review)}? [y/N]")
  answer is :text(typed) and typed.trim().lower_ascii() is "y" | "yes"
}

fn step_count(review: Review) -> Text {
  rejections = review.current.left_out.size.with_noun("rejection", "rejections")
  if review.current.freed.is_empty() { return rejections }
  "{rejections} and {review.current.freed.size.with_noun("freed point", "freed points")}"
}
