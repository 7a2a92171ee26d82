// readme.stet is README.md's example.

import system { FakeLog, FakeStdout }

const readme_bytes: [u8] = embed "../README.md"
const example_bytes: [u8] = embed "readme.stet"

test "README.md shows the example, as a program that has added the package would write it" {
  example = example_bytes.utf8_lossy().replace("import holdfast", "import marine/holdfast")
  expect readme_bytes.contains("```stet\n{example}```")
}

test "the example prints what README.md says" {
  var stdout = FakeStdout.new()
  code = with Console = edit stdout, Log = FakeLog.new() { main() }
  printed = stdout.out.utf8_lossy()
  expect code == 0 and printed == """
    Intact, it holds with 12.5 more wind to spare.
    At worst, it has 2.5 to spare.
    It holds from 300° to 60°.
    Turn -40° to 0°, to have 22.5 to spare.

    """
  expect readme_bytes.contains("```text\n{printed}```")
}
