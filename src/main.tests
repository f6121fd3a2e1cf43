// Helpers that run the real main on a simulated machine. The tests that use them are in tests/,
// which has a file for each subject.
import server/scenarios { read_file, run_command }

// Runs a test's commands on a machine that has the campaign in the file `in`, any live sheet in
// `live.csv`, and earlier outputs in `out` and `changes.csv`.
pub fn with_files(text: Str, uploaded: Str? = none, scene: fn()) {
  var files: List<(Str, [u8])> = [("in", text), ("out", "earlier"), ("changes.csv", "earlier")]
  if uploaded is some(rows) { files.push(("live.csv", rows)) }
  scenarios.run(main, autostart: false, files: files, scene)
}

// Checks that the command is refused and writes nothing, and returns what's said.
pub fn refusal(command: Str = "in --out out") -> Text {
  names = ["in", "live.csv", "out", "changes.csv", "new.csv"]
  before = names.map(name => read_file(name))
  ended = run_command(command)
  expect ended.exit_code == 2 and ended.stdout == ""
  expect names.map(name => read_file(name)) == before
  ended.stderr
}

// The rows of `out`, without the header.
pub fn sheet_rows() -> List<Text> {
  text = read_file("out") else panic("there's always a sheet")
  text.lines()[1..].map(line => Text(line))
}

pub const sheet_header = "Campaign,Ad Group,Keyword,Criterion Type\r\n"

pub fn crlf(text: Str) -> Text { text.lines().map(line => "{line}\r\n").join("") }

// A small campaign, and a live sheet that lacks its exclusion.
pub const shoes_campaign = """
  campaign Shop
  group Shoes
    any-order shoes
    exclude phrase second hand
  search shoes
  """

pub const live_shoes = sheet_header + "Shop,Shoes,shoes,Broad\r\n"
