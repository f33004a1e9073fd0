// README.md's examples run as it shows them.
import server/scenarios { CommandResult }
import ../circuit
import ../fixture
import ../record
import ../main { expect_circuit, expect_game }
import ./logs { example_log }

with scenarios

const readme: [u8] = embed "../../README.md"
const opener: [u8] = embed "../../examples/opener.txt"

// Whether README.md shows this text, indented and between blank lines.
fn is_shown(text: Str) -> Bool {
  block = text.lines().map(line => if line.is_empty() { "" } else { "    {line}" }).join("\n")
  readme.contains("\n\n{block}\n\n")
}

test "the first game's log and record are as shown" {
  printed = record.of(opener).text
  expect is_shown(opener.utf8_lossy()) and is_shown(printed)
  expect_game(opener.utf8_lossy(), CommandResult { exit_code: 1, stdout: printed })
}

test "the circuit that's shown gets a report" {
  files: List<(Str, [u8])> = [("examples/opener.txt", opener), ("examples/final.txt", example_log)]
  expect is_shown("out/scorelog --circuit " + files.map(file => copy file.0).join(" "))
  printed = circuit.report(files.map(file => fixture.read(file.0, file.1)))
  expect_circuit(files, CommandResult { exit_code: 1, stdout: printed })
}
