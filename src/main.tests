// These tests run the real main on a simulated machine.
import server/scenarios { CommandResult, run_command, start_command }
import ./helpers { opening }

const legal_game = opening + "P1 5:00 goal A 1\nP4 0:00 end\n"
const example_log: [u8] = embed "../examples/final.txt"
const example_record: [u8] = embed "../examples/final.record.txt"

fn with_tool(scene: fn()) {
  scenarios.run(main, autostart: false, files: [("game.txt", legal_game)], scene)
}

test "a legal game exits with 0, from a file or from standard input" with scenarios {
  with_tool(() => {
    expected = CommandResult { stdout: record.of(legal_game).text }
    expect run_command("game.txt") == expected
    expect run_command("", input: legal_game) == expected
    expect run_command("-", input: legal_game) == expected
  })
}

test "a game with a breach gets its record, and exits with 1" with scenarios {
  input = opening + "P1 5:00 sub B off 1 on 5\nP4 0:00 end\n"
  with_tool(() => {
    expect run_command("", input: input)
      == CommandResult { exit_code: 1, stdout: record.of(input).text }
  })
}

test "the example game gives the example record" with scenarios {
  with_tool(() => {
    expect run_command("", input: example_log.utf8_lossy())
      == CommandResult { exit_code: 1, stdout: example_record.utf8_lossy() }
  })
}

test "a log with mistakes gets no record, and exits with 2" with scenarios {
  with_tool(() => {
    expect run_command("", input: opening + "P1 5:00 goal C\nP1 4:00 end now") == CommandResult {
      exit_code: 2,
      stderr: "scorelog: line 21: expected A or B, but found 'C'\n"
        + "scorelog: line 22: expected the end of the line, but found 'now'\n",
    }

    expect run_command("", input: "") == CommandResult {
      exit_code: 2,
      stderr: "scorelog: the header has no line such as 'limit 8.0'\n",
    }
  })
}

test "a mistyped word can't send commands to the terminal" with scenarios {
  with_tool(() => {
    expect run_command("", input: opening + "P1 5:00 goal \u{1b}c") == CommandResult {
      exit_code: 2,
      stderr: "scorelog: line 21: expected A or B, but found '\\x1bc'\n",
    }
  })
}

test "a missing file exits with 2" with scenarios {
  with_tool(() => {
    expect run_command("x")
      == CommandResult { exit_code: 2, stderr: "scorelog: \"x\": no such file or folder\n" }
  })
}

test "a reader that goes away ends the tool with 141" with scenarios {
  with_tool(() => {
    process = start_command("game.txt")
    process.close_output()
    expect process.wait_for_exit(1m) == 141
  })
}
