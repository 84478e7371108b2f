// Questions and long output, on a terminal or through pipes.
import io
import screen_io
import sockets
import system
import tasks
import terminal
import user
import extra/prompt { Input, LineResult }

// The input has broken. Asking again could take the answer to one question for another's.
pub data InputLost { cause: Text }

// Keeps a Ctrl-C between two questions from ending the program, along with the engineer's work.
// Answers that are piped in can be given again, so there it still does.
pub fn shielded<R, E>(converse: fn() -> R fails E) -> R fails E {
  if Terminal.is_terminal(:input) { sockets.ignore_signals([:int], converse) } else { converse() }
}

// Unless the input and the output are both a terminal, the question is printed as a line and the
// answer is the next line of input.
pub fn ask(question: Str) -> LineResult {
  // The line editor makes the terminal raw, which would garble what another program, such as tee,
  // is printing there. It also keeps the question out of a log.
  claim before terminal.prompt(_) { last Terminal.is_terminal(:output) returned true }

  if not Terminal.is_terminal(:output) { return ask_plainly(question) }

  ask_on_terminal(question) catch e {
    match e {
      terminal.NoTerminal(_) => ask_plainly(question)
      else => fail InputLost { cause: "{e}" }
    }
  }
}

fn ask_on_terminal(question: Str) -> LineResult {
  var input = Input.new("{question} ", [])
  terminal.prompt(screen => with screen_io.ScreenIo = screen { input.read() })
}

// Without the line editor, a terminal sends Ctrl-C as a signal.
fn ask_plainly(question: Str) -> LineResult {
  if not Terminal.is_terminal(:input) { return read_answer(question) }

  (answer, _) = sockets.until_signal([:int], 5s, () => {
    read_answer(question) catch lost {
      if tasks.is_canceled() { :interrupted } else { fail lost }
    }
  })

  // The terminal has echoed ^C, and left the cursor after it.
  if answer is :interrupted { io.print_error("") }
  answer
}

fn read_answer(question: Str) -> LineResult {
  Console.print(question)
  line = io.read_stdin_line(system.no_limit) catch e { fail InputLost { cause: "{e}" } }
  if line is some(bytes) { :text(bytes.utf8_lossy()) } else { :eof }
}

// A broken pager mustn't cost the engineer the review, so the text is then printed instead.
pub fn page(text: Str) {
  user.any_pager(add => add(text)) catch e {
    Console.print(text.trim_end())
    io.print_error("The pager failed: {e}")
  }
}
