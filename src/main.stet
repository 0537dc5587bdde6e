// Reads commands from standard input a line at a time, and prints the game's answers.
import cli
import io
import ./game { Game }

// The Wooden Toy Line: run a toy workshop through the week before the holiday.
data Options {
  seed: Int?,  // play the same crew and orders as an earlier game
}

Options is cli.Cli { seed as "--seed N" }

fn main() -> u8 {
  options = cli.read<Options>("toyline") catch e { return cli.report(e) }
  var session = Game(options.seed else Random.below(100_000)), input = io.stdin()
  Console.print(session.opening() + "\n")
  while not session.has_quit {
    line = input.read_line() catch e { return io.report(2, "toyline: {e}") }
    typed = line else break
    if session.answer(typed.utf8_lossy()) is some(answer) { Console.print(answer + "\n") }
  }

  0
}
