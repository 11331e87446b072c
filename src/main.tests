// Checks how the command ends on bad input or a closed pipe. Its reports are tested in end_to_end/.
import server/scenarios { run_command, start_command, write_file }
import ./runs { refused, with_files }
import ./samples { restarting, results, three_way_tie }

test "bad input is refused, with its file and line" with scenarios {
  with_files(restarting, "teams: A, B\nA beat A", () => {
    expect run_command("p r") == refused("r:2: a team can't play itself")
    expect run_command("p x") == refused("x: no such file or folder")
    expect run_command("r p").stderr.starts_with("tiebreak: r:1: expected a heading")
    expect run_command("p").exit_code == 2
    write_file("empty", "")
    expect run_command("empty r") == refused("empty: the procedure is empty")
  })
}

// Replaces one byte of the text, or cuts the text short there.
fn damaged(text: Str, position: u16, new_byte: u8?) -> Text {
  var bytes = copy text.bytes
  index = Int(position) % bytes.size
  if new_byte is some(byte) { bytes[index] = byte } else { bytes.truncate(index) }
  bytes.utf8_lossy()
}

test "a damaged file is refused or seeded, and never crashes" (
  in_procedure: Bool,
  position: u16,
  new_byte: u8?,
) {
  var rules: Text = restarting, games = "{results(three_way_tie)}A 7, E 3\nranking R: A, B\nA vs B"
  edit target = if in_procedure { rules } else { games }
  target = damaged(target, position, new_byte)
  procedure = procedure_file.parse(rules) catch _ { return }
  season = results_file.parse(games) catch _ { return }
  expect seeding_report(procedure, season, seeding.seed(procedure, season)).starts_with("Seed")
}

test "a reader that goes away ends the tool with 141" with scenarios {
  with_files(restarting, results("AB"), () => {
    process = start_command("p r {each("", "--scenarios")}")
    process.close_output()
    expect process.wait_for_exit(1m) == 141
  })
}
