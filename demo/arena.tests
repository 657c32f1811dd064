import system { FakeLog, FakeStdout }

const readme: [u8] = embed "../README.md"
const source: [u8] = embed "arena.stet"

test "README.md shows this program, and what it prints" {
  var stdout = FakeStdout.new()
  with Console = edit stdout, Log = FakeLog.new() { main() }
  program = source.utf8_lossy().cut_text("import nestcheck").1 else panic("it imports the checker")
  shown = "import tools/nestcheck{program}```\n```text\n{stdout.out.utf8_lossy()}```"
  expect readme.contains(shown)
}
