import system { FakeLog, FakeStdout }

const readme: [u8] = embed "../README.md"
const example: [u8] = embed "first.stet"

test "README.md has this very code, and what it prints" {
  var stdout = FakeStdout.new()
  code = with Console = edit stdout, Log = FakeLog.new() { main() }
  expect code == 0
  program = example.utf8_lossy()
    .replace("// README.md's first example.\n", "")
    .replace("import statblock", "import local/statblock")
  expect readme.contains("```stet\n{program}```\n```text\n{stdout.out.utf8_lossy()}```")
}
