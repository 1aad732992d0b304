import system { FakeLog, FakeStdout }

const readme: Str = embed "../README.md"
const example: Str = embed "first_hour.stet"

test "README.md shows this example, and what it prints" {
  var stdout = FakeStdout.new()
  code = with Console = edit stdout, Log = FakeLog.new() { main() }
  expect code == 0
  expect readme.contains(example.replace("import beehive", "import apiary/beehive"))
  expect readme.contains("```text\n{stdout.out.utf8_lossy()}```")
}
