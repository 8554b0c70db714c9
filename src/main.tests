// These tests run the real main on a simulated machine.
import server/scenarios { becomes_true, run_command, start_command }
import ./features { Feature }
import ./helpers { new_game, simile, transcript }
import ./things { Thing }

test "she answers each line as it arrives" with scenarios {
  scenarios.run(main, autostart: false, () => {
    crow = start_command("")
    crow.type_text("your voice is like a river\n")
    expect becomes_true(1s, () => crow.stdout().contains("A river is flowing, cold and endless."))
    crow.close_input()
    expect crow.wait_for_exit(1s) == 0
  })
}

test "any bytes at all can be typed" (input: List<u8>) with scenarios {
  scenarios.run(main, autostart: false, () => {
    ended = run_command("", input: input)
    expect ended.exit_code == 0 and ended.stderr == ""
  })
}

test "a seed chooses the crow" with scenarios {
  scenarios.run(main, autostart: false, () => {
    expect run_command("--seed 1") == run_command("--seed 1")
    expect run_command("--seed 1") != run_command("--seed 2")
    expect run_command("--seed crow").exit_code == 2
  })
}

type Move = praise(Feature, Thing) | praise_two(Thing) | ask(Thing) | wait | mirror

fn typed(move: Move) -> Text {
  match move {
    :praise(feature, thing) => simile(feature, thing)
    :praise_two(thing) => "your voice and eyes are like {thing.phrase()}"
    :ask(thing) => thing.name
    :wait => ""
    :mirror => "mirror"
  }
}

// The claims stop at `Game.respond`, and this carries them on to the screen.
test "it prints the game's answer to each line, until the game ends" (
  seed: u64,
  has_rival: Bool,
  moves: List<Move>,
) with scenarios {
  lines = (moves + moves).map(typed) + ["quit", "help"]
  game = new_game(seed, has_rival)
  expected = "{game.opening().join("\n")}\n\n{transcript(game, lines.map(line => line[..]))}\n\n"

  scenarios.run(main, autostart: false, () => {
    ended =
      run_command("--seed {seed}{if has_rival { " --rival" } else { "" }}", input: lines.join("\n"))
    expect ended.stdout == expected and ended.exit_code == 0
  })
}
