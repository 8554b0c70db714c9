// Reads the fox's lines from standard input, and prints the crow's answers.
import cli
import io
import ./game { Game }
import ./insecurities

// Flatter a well-read crow until she sings.
data Options {
  seed: u64?,   // meet the same crow each time, instead of a random one
  rival: Bool,  // take turns with a magpie, who wins the cheese if he gives her more glory
}

Options is cli.Cli

// A blank line ends each turn.
fn show(lines: [Text]) {
  for line in lines { Console.print(line) }
  Console.print("")
}

fn play(seed: u64, has_rival: Bool) {
  var game = Game(insecurities.draw(seed), seed, has_rival), input = io.stdin()
  show(game.opening())
  while not game.is_over and input.read_line() is some(line) {
    show(game.respond(line.utf8_lossy()))
  }
}

fn main() -> u8 {
  options = cli.read<Options>("crow") catch e { return cli.report(e) }
  seed = options.seed else Random.bytes(8).load_le64(0)
  play(seed, options.rival) catch e { return io.report(1, "crow: {e}") }
  0
}
