// Reads the fox's lines from standard input, and prints the crow's answers.
import cli
import io
import unicode/wrapping
import ./game { Game }
import ./scenes

const columns = 78.0

// Flatter a well-read crow until she sings.
data Options {}

Options is cli.Cli

// A blank line ends each turn.
fn show(paragraphs: [Text]) {
  for paragraph in paragraphs {
    rows = wrapping.at_spaces(paragraph, columns, word => F64(word.char_count()))
    Console.print(rows.join("\n"))
  }

  Console.print("")
}

fn play() {
  var game = Game(), input = io.stdin()
  show(scenes.opening())
  while not game.is_over and input.read_line() is some(line) {
    show(game.respond(line.utf8_lossy()))
  }
}

fn main() -> u8 {
  _ = cli.read<Options>("crow") catch e { return cli.report(e) }
  play() catch e { return io.report(1, "crow: {e}") }
  0
}
