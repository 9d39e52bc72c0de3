// The command: reads a breeding program, and prints its crossing plan.
import cli
import io
import scan
import system
import unicode
import ./compiler

// Compiles a barley breeding program into seasonal work lists. Reads standard input if there's no
// FILE, or if it's -.
data Options { file: cli.FileOrDash? }

Options is cli.Cli { file as "FILE" }

const byte_order_mark = "\u{feff}"

fn main() -> u8 {
  options = cli.read<Options>("crossplan") catch e { return cli.report(e) }
  file = options.file?.file()
  input = io.reader_or_stdin(file?.path()).read_all() catch e { return complain(2, "{e}") }
  input_name: Text = if file is some(named) { named.text() } else { "<stdin>" }
  text = input.utf8() else return complain(2, "{input_name}: the text isn't UTF-8")
  source = with_plain_spaces(with_line_feeds(text.trim_prefix(byte_order_mark)))

  plan = compiler.compile(source) catch mistake {
    position = scan.position(source, mistake.at)
    return complain(1, "{input_name}:{position.line}:{position.column}: {mistake.message}")
  }

  io.with_stdout(add => add(plan)) catch e { return complain(3, "the output is incomplete: {e}") }
  0
}

// Turns every line break into LF, the only one that ends a comment or counts in a mistake's place.
fn with_line_feeds(text: Str) -> Text {
  var plain: Text = text
  for line_break in ["\r\n", "\r", "\u{b}", "\u{c}", "\u{85}", "\u{2028}", "\u{2029}"] {
    plain = plain.replace(line_break, "\n")
  }

  plain
}

// Turns every kind of space into an ASCII one. Columns count characters, so no place changes.
fn with_plain_spaces(text: Str) -> Text {
  var plain = ""
  for c in text.chars {
    plain.push_char(if unicode.category(c) == :space_separator { ' ' } else { c })
  }

  plain
}

// Prints the message on standard error, with any control characters escaped, and returns the code.
fn complain(exit_code: u8, message: Str) -> u8 {
  io.report(exit_code, "crossplan: {system.unquoted_line(message)}")
}
