// The conversation with the engineer.
import io
import printf
import ./dialog
import ./rejection_list
import ./report
import ./review { Review }
import ./saving { Destinations }
import ./status

// Each is typed as its name or its first letter.
table Command | label: Str {
  yes         | "[y]es"
  no          | "[n]o"
  fixed       | "[f]ixed points"
  back        | "[b]ack"
  report      | "[r]eport"
  save        | "[s]ave and finish"
  quit        | "[q]uit"
}

// A step that the engineer has asked for.
type Request = reject | set_free(point: Size)

// `list_only` means that the list was saved, but the cleaned network couldn't be. `cut_short` means
// that the input ended before the engineer chose to save or quit.
pub type Ending = saved | list_only(cause: Text) | quit | cut_short

pub fn run(edit review: Review, destinations: Destinations) -> Ending {
  // Nothing is rejected unless the engineer's last command was yes.
  claim before Review.reject(_, _) { last read_command returned some(:yes) }

  // That yes was about this very state, so it can't be used twice or for another proposal.
  claim before Review.reject(rejecting, _) {
    last ask_command(shown) returned some(:yes) and identical(shown, rejecting)
  }

  // The reason that's kept is the answer that was just given.
  claim before Review.reject(_, note) {
    last dialog.ask("Your reason, if you know one?") returned :text(typed) and note == typed.trim()
  }

  // A point is set free only if the engineer has asked for this state's fixed points, and then
  // typed its name.
  claim before Review.set_free(freeing, point, _) {
    last ask_command(shown) returned some(:fixed)
      and identical(shown, freeing)
      and last dialog.ask("Which point do you want to set free, if any?") returned :text(typed)
      and freeing.survey.points[point].name == typed.trim()
  }

  claim before Review.set_free(_, _, note) {
    last dialog.ask("Your reason, if you know one?") returned :text(typed) and note == typed.trim()
  }

  // A step is undone only when the engineer asks for that, and only the one that they were shown.
  claim before Review.go_back(undoing) {
    last ask_command(shown) returned some(:back) and identical(shown, undoing)
  }

  claim if succeeds and result is :saved | :list_only(_) { Destinations.save_list returned _ }
  claim if succeeds and result is :saved {
    destinations.cleaned is none or Destinations.save_cleaned returned _
  }

  // What's saved is the state that the engineer was looking at, and it goes where they asked.
  claim before Destinations.save_list(to, listing) {
    identical(to, destinations)
      and last ask_command(shown) returned some(:save)
      and identical(shown, listing)
  }

  // The cleaned network is saved only once the list has been, and is of the same state.
  claim before Destinations.save_cleaned(beside, file, cleaning) {
    identical(some(file), destinations.cleaned)
      and last Destinations.save_list(to, saved) returned _
      and identical(to, beside)
      and identical(saved, cleaning)
  }

  claim if fails or result is :quit | :cut_short { Destinations.save_cleaned never called }

  // Quitting drops no step unless the engineer has just agreed to that.
  claim if succeeds and result is :quit {
    last ask_command(shown) returned some(:quit) and (shown.steps.is_empty() or just_said_yes())
  }

  // However else it ends, any steps are printed, so that the work can be recovered.
  claim if fails or result is :cut_short {
    review.steps.is_empty() or (last print_list(printed) returned _ and identical(printed, review))
  }

  show_report(review)
  {
    while ask_command(review) is some(command) {
      match command {
        :yes => take_step(edit review, :reject)
        :no => review.decline() catch _ { panic("no is only offered with a proposal") }
        :fixed => offer_fixed_points(edit review)
        :back => go_back(edit review)
        :report => show_report(review)
        :save => if save_list(review, destinations) { return save_cleaned(review, destinations) }
        :quit => if confirm_quit(review) { return :quit }
      }
    }
  } catch lost {
    if not review.steps.is_empty() { print_list(review) }
    fail lost
  }

  if not review.steps.is_empty() { print_list(review) }
  :cut_short
}

fn show_report(review: Review) {
  dialog.page(report.render(review.survey, review.current, review.criteria))
}

fn available_commands(review: Review) -> List<Command> {
  Command.all.filter(command => match command {
    :yes | :no => review.proposal() is not none
    :fixed => not review.current.trials.is_empty()
    :back => review.can_go_back()
    :report | :save | :quit => true
  })
}

// Says where the review stands, and asks what to do. Returns none if the input has ended.
fn ask_command(review: Review) -> Command? {
  // The choices follow this very state's status, whose own claims say what it tells.
  claim before read_command(_) {
    last Console.print(text) returned _ and text == status.render(review)
  }

  claim if succeeds { last read_command returned command and command == result }

  Console.print(status.render(review))
  read_command(available_commands(review))
}

fn read_command(available: [Command]) -> Command? {
  claim if succeeds and result is some(:yes) { just_said_yes() }

  question = "{available.map(command => command.label).join(", ")}?"
  loop {
    match dialog.ask(question) {
      :text(typed) => {
        word = typed.trim().lower_ascii()
        found = available.first_where(each => word == each.name or word == each.name[..1])
        if found is some(command) { return command }
        if not word.is_empty() { Console.print("That isn't one of the choices.") }
      }
      :interrupted => return :quit
      :eof => return none
    }
  }
}

spec fn just_said_yes() -> Bool {
  last dialog.ask returned :text(typed)
    and (typed.trim().lower_ascii() == "y" or typed.trim().lower_ascii() == "yes")
}

fn offer_fixed_points(edit review: Review) {
  Console.print(report.fixed_point_table(review.survey, review.current, review.criteria).trim_end())
  answer = dialog.ask("Which point do you want to set free, if any?")
  name = if answer is :text(typed) { typed.trim() } else { "" }
  if name.is_empty() {
    Console.print("Nothing was set free.")
    return
  }

  trial = review.current.trials.first_where(
    each => review.survey.points[each.point].name == name
  ) else {
    Console.print("That isn't a fixed point.")
    return
  }

  take_step(edit review, :set_free(trial.point))
}

// Asks for the engineer's reason, and then takes the step or says why it's refused.
fn take_step(edit review: Review, request: Request) {
  (canceled, refused) = match request {
    :reject => ("Nothing was rejected.", "Refused. Without it")
    :set_free(_) => ("Nothing was set free.", "Refused. With it free")
  }

  :text(note) = dialog.ask("Your reason, if you know one?") else {
    Console.print(canceled)
    return
  }

  {
    match request {
      :reject => review.reject(note.trim())
      :set_free(point) => review.set_free(point, note.trim())
    }
  } catch refusal {
    :unsolvable(cause) = refusal else panic("only a proposal or a point that was tried is offered")
    Console.print("{refused}, {cause.explain(review.survey)}.")
    return
  }

  show_report(review)
}

fn go_back(edit review: Review) {
  if not review.go_back() { panic("back is only offered after a step") }
  show_report(review)
}

// Returns false if it couldn't, and then prints the list so that the work isn't lost.
fn save_list(review: Review, destinations: Destinations) -> Bool {
  destinations.save_list(review) catch e {
    print_list(review)
    io.print_error("That list wasn't saved: {e}")
    return false
  }

  Console.print("Saved {step_count(review)}.")
  true
}

fn save_cleaned(review: Review, destinations: Destinations) -> Ending {
  file = destinations.cleaned else return :saved
  destinations.save_cleaned(file, review) catch e { return :list_only("{e}") }
  Console.print("Saved the cleaned network as {file.name}.")
  :saved
}

fn print_list(review: Review) {
  for line in rejection_list.render(review).lines() {
    Console.print(printf.replace_control_chars(line))
  }
}

fn confirm_quit(review: Review) -> Bool {
  claim if succeeds { result == (review.steps.is_empty() or just_said_yes()) }

  if review.steps.is_empty() { return true }
  answer = dialog.ask("Quit without saving {step_count(review)}? [y/N]")
  answer is :text(typed) and typed.trim().lower_ascii() is "y" | "yes"
}

fn step_count(review: Review) -> Text {
  rejections = review.current.left_out.size.with_noun("rejection", "rejections")
  if review.current.freed.is_empty() { return rejections }
  "{rejections} and {review.current.freed.size.with_noun("freed point", "freed points")}"
}
