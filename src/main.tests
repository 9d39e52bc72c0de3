// These tests run the real main on a simulated machine, to try its files, exit codes and line
// breaks. Those in features/ run it in the same way, with a file for each subject.
import server/scenarios { CommandResult, run_command, start_command }

const example: [u8] = embed "../examples/rust.cross"
const example_plan: [u8] = embed "../examples/rust.plan"
const first_example: [u8] = embed "../examples/resistant.cross"
const readme: [u8] = embed "../README.md"

with scenarios

// Runs the scene on a machine that has the tool, and no files.
pub fn with_tool(scene: fn()) { scenarios.run(main, autostart: false, scene) }

// Runs the tool with this program on its standard input.
pub fn run_on(input: Str) -> CommandResult {
  var outcome = CommandResult {}
  with_tool(() => { outcome = run_command("", input: input) })
  outcome
}

pub fn success(plan: Str) -> CommandResult { CommandResult { stdout: plan } }

pub fn refusal(exit_code: u8, message: Str) -> CommandResult {
  CommandResult { exit_code, stderr: "crossplan: {message}\n" }
}

test "the example, from a file or from standard input" {
  with_tool(() => {
    scenarios.write_file("rust.cross", example)
    expected = success(example_plan.utf8_lossy())
    expect run_command("rust.cross") == expected
    expect run_command("", input: example.utf8_lossy()) == expected
    expect run_command("-", input: example.utf8_lossy()) == expected
  })
}

test "README.md shows its first example, and the whole of that plan" {
  program = first_example.utf8_lossy()
  outcome = run_on(program)
  expect outcome.exit_code == 0
  for shown in [program, outcome.stdout] {
    indented = shown.lines().map(line => if line.is_empty() { "" } else { "    {line}" }).join("\n")
    expect readme.contains("\n\n{indented}\n\n")
  }
}

test "a file from a Windows editor gives the same plan" {
  input = byte_order_mark + example.utf8_lossy().replace("\n", "\r\n")
  expect run_on(input) == success(example_plan.utf8_lossy())
}

test "a mistake gives its place, and no plan" {
  with_tool(() => {
    scenarios.write_file(
      "bad",
      "genes G\nline A has G\nline B\nwant 1 plant of A x B then select fixed G",
    )
    expect run_command("bad")
      == refusal(1, "bad:4:41: can't select fixed G: in these plants G is het")
    expect run_command("", input: "")
      == refusal(1, "<stdin>:1:1: nothing is wanted; add 'want 1 plant of' and a line")
    expect run_command(
      "",
      input: "genes G line A has het G\nL = A then self 70 times then select het G\nwant 1 plant of L",
    )
      == refusal(
        1,
        "<stdin>:2:1: a generation of L needs more than 1,000,000,000,000,000,000 seeds",
      )
  })
}

test "input that can't be read" {
  with_tool(() => {
    expect run_command("x") == refusal(2, "\"x\": no such file or folder")
    expect run_command("missing.cross") == refusal(2, "\"missing.cross\": no such file or folder")
    scenarios.write_file("latin", [0xe9])
    expect run_command("latin") == refusal(2, "latin: the text isn't UTF-8")
    expect run_command("--help").stdout.contains("usage")
  })
}

test "a reader that goes away ends the tool with 141" {
  with_tool(() => {
    scenarios.write_file("rust.cross", example)
    process = start_command("rust.cross")
    process.close_output()
    expect process.wait_for_exit(1m) == 141
  })
}

test "a comment ends at a carriage return" {
  input = "line Farm\rline Wild\rwant 1 plant of Farm x Wild  # the F1\r  then self\r"
  expect run_on(input).stdout.contains("Self want:1")
}

// These are all that Unicode lists as ending a line.
table LineBreak       | written: Str {
  line_feed           | "\n"
  windows             | "\r\n"
  carriage_return     | "\r"
  vertical_tab        | "\u{b}"
  form_feed           | "\u{c}"
  next_line           | "\u{85}"
  line_separator      | "\u{2028}"
  paragraph_separator | "\u{2029}"
}

test "no mix of line breaks changes a plan" (breaks: [LineBreak; 16]) {
  var input = ""
  for at, line in example.utf8_lossy().lines() {
    input.add("{line}  # a note{breaks[at % breaks.size].written}")
  }

  expect run_on(input) == success(example_plan.utf8_lossy())
}

test "each kind of line break counts as one line in a mistake's place" {
  input = "line A  # ours\n\nwant 1 plant of B".replace("\n", each(LineBreak.all).written)
  expect run_on(input) == refusal(1, "<stdin>:3:17: no line called B is declared above")
}
