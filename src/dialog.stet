// Questions and long output, on a terminal or through pipes.
import io
import screen_io
import system
import terminal
import user
import extra/prompt { Input, LineResult }

// The input has broken. Asking again could take the answer to one question for another's.
pub data InputLost { cause: Text }

// Without a terminal, the question is printed as a line and the answer is the next line of input.
pub fn ask(question: Str) -> LineResult {
  ask_on_terminal(question) catch e {
    match e {
      terminal.NoTerminal(_) => ask_plainly(question)
      else => fail InputLost { cause: "{e}" }
    }
  }
}

fn ask_on_terminal(question: Str) -> LineResult {
  var input = Input.new("{question} ", [])
  terminal.prompt(screen => with screen_io.ScreenIo = screen { input.read() })
}

fn ask_plainly(question: Str) -> LineResult {
  Console.print(question)
  line = io.read_stdin_line(system.no_limit) catch e { fail InputLost { cause: "{e}" } }
  if line is some(bytes) { :text(bytes.utf8_lossy()) } else { :eof }
}

// A broken pager mustn't cost the engineer the review, so the text is then printed instead.
pub fn page(text: Str) {
  user.any_pager(add => add(text)) catch e {
    Console.print(text.trim_end())
    io.print_error("The pager failed: {e}")
  }
}
