// These tests run the real main on a simulated machine.
import server/scenarios { becomes_true, run_command, start_command }

test "she answers each line as it arrives" with scenarios {
  scenarios.run(main, autostart: false, () => {
    crow = start_command("")
    crow.type_text("your voice is like a river\n")
    expect becomes_true(1s, () => crow.stdout().contains("A river is flowing, cold and endless."))
    crow.close_input()
    expect crow.wait_for_exit(1s) == 0
  })
}

test "any bytes at all can be typed" (input: List<u8>) with scenarios {
  scenarios.run(main, autostart: false, () => {
    ended = run_command("", input: input)
    expect ended.exit_code == 0 and ended.stderr == ""
  })
}

test "a seed chooses the crow" with scenarios {
  scenarios.run(main, autostart: false, () => {
    expect run_command("--seed 1") == run_command("--seed 1")
    expect run_command("--seed 1") != run_command("--seed 2")
    expect run_command("--seed crow").exit_code == 2
  })
}
