// Reads the fox's lines from standard input, and prints the crow's answers.
import cli
import io
import unicode/wrapping
import ./game

const columns = 78.0

// Flatter a well-read crow until she sings.
data Options {}

Options is cli.Cli

// A blank line ends each turn.
fn show(paragraphs: [Text]) {
  for paragraph in paragraphs {
    rows = wrapping.at_spaces(paragraph, columns, word => F64(word.char_count()))
    Console.print(rows.join("\n"))
  }

  Console.print("")
}

fn play() {
  var input = io.stdin()
  show(game.opening())
  while input.read_line() is some(line) { show(game.respond(line.utf8_lossy())) }
}

fn main() -> u8 {
  _ = cli.read<Options>("crow") catch e { return cli.report(e) }
  play() catch e { return io.report(1, "crow: {e}") }
  0
}
