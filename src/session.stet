// The conversation with the engineer.
import io
import printf
import ./dialog
import ./rejection_list { Destination }
import ./report { decimal }
import ./review { Review }
import ./snooping { Suspect }

// Each is typed as its name or its first letter.
table Command | label: Str {
  yes         | "[y]es"
  no          | "[n]o"
  back        | "[b]ack"
  report      | "[r]eport"
  save        | "[s]ave and finish"
  quit        | "[q]uit"
}

// `cut_short` means that the input ended before the engineer chose to save or quit.
pub type Ending = saved | quit | cut_short

pub fn run(take review: Review, destination: Destination) -> Ending {
  // Nothing is rejected unless the engineer's last command was yes.
  claim before Review.reject(_, _) { last read_command returned some(:yes) }
  claim if succeeds and result is :saved { Destination.save returned _ }

  show_report(review)
  loop {
    Console.print("\n{status(review)}")
    command = read_command(available_commands(review)) else return :cut_short
    match command {
      :yes => reject(edit review)
      :no => review.decline() catch _ { panic("no is only offered with a proposal") }
      :back => go_back(edit review)
      :report => show_report(review)
      :save => if save(review, destination) { return :saved }
      :quit => if confirm_quit(review) { return :quit }
    }
  }
}

fn show_report(review: Review) {
  dialog.page(report.render(review.survey, review.current, review.criteria))
}

fn available_commands(review: Review) -> List<Command> {
  Command.all.filter(command => match command {
    :yes | :no => review.proposal() is not none
    :back => review.can_go_back()
    :report | :save | :quit => true
  })
}

// Returns none if the input has ended.
fn read_command(available: [Command]) -> Command? {
  question = "{available.map(command => command.label).join(", ")}?"
  loop {
    match dialog.ask(question) {
      :text(typed) => {
        word = typed.trim().lower_ascii()
        found = available.first_where(each => word == each.name or word == each.name[..1])
        if found is some(command) { return command }
        if not word.is_empty() { Console.print("That isn't one of the choices.") }
      }
      :interrupted => return :quit
      :eof => return none
    }
  }
}

fn status(review: Review) -> Text {
  if review.proposal() is some(suspect) { return proposal_text(review, suspect) }

  if review.is_declined {
    return "You kept the worst observation, so testing stops here. It distorts the others' residuals."
  }

  fits = review.current.fits
  untested = fits.count(fit => not review.criteria.can_test(fit))
  done = "Testing is complete: no tested observation is above {review.criteria.critical}."
  if untested == 0 { return done }
  "{done}\nToo little redundancy to test: {untested} of {fits.size}."
}

fn proposal_text(review: Review, suspect: Suspect) -> Text {
  (survey, fit) = (review.survey, suspect.fit)
  unit = survey.observations[fit.observation].measurement.unit()

  // Only the share of an error that the redundancy number gives shows in the residual.
  error = -fit.residual / fit.redundancy / unit.scale
  direction = if error > 0.0 { "large" } else { "small" }

  var lines: List<Text> = [
    "Step {review.rejections.size + 1}: reject {survey.cite(fit.observation)}?",
    "  Normalized residual {report.normalized_text(fit)}, redundancy {decimal(fit.redundancy, 3)}.",
    "  The reading looks {decimal(error.abs(), 1)} {unit.symbol} too {direction}.",
  ]

  for rival in snooping.rivals(suspect, review.current.fits, review.criteria) {
    lines.push("  The test can't tell it from {survey.cite(rival.fit.observation)}.")
  }

  lines.join("\n")
}

fn reject(edit review: Review) {
  :text(note) = dialog.ask("Your reason, if you know one?") else {
    Console.print("Nothing was rejected.")
    return
  }

  review.reject(note.trim()) catch refusal {
    :unsolvable(cause) = refusal else panic("yes is only offered with a proposal")
    Console.print("Refused. Without it, {cause.explain(review.survey)}.")
    return
  }

  show_report(review)
}

fn go_back(edit review: Review) {
  if not review.go_back() { panic("back is only offered after a step") }
  show_report(review)
}

// Returns false if it couldn't, and then prints the list so that the work isn't lost.
fn save(review: Review, destination: Destination) -> Bool {
  destination.save(review) catch e {
    for line in rejection_list.render(review).lines() {
      Console.print(printf.replace_control_chars(line))
    }

    io.print_error("That list wasn't saved: {e}")
    return false
  }

  Console.print("Saved {rejection_count(review)}.")
  true
}

fn confirm_quit(review: Review) -> Bool {
  if review.rejections.is_empty() { return true }
  answer = dialog.ask("Quit without saving {rejection_count(review)}? [y/N]")
  answer is :text(typed) and typed.trim().lower_ascii() is "y" | "yes"
}

fn rejection_count(review: Review) -> Text {
  review.rejections.size.with_noun("rejection", "rejections")
}
