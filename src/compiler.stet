// Turns a breeding program's text into its plan's text. Nothing here uses a port.
import ./design
import ./plan { TooMany }
import ./report { Propagule }
import ./syntax
import ./tokens { Mistake }

pub fn compile(source: Str) -> Text fails Mistake {
  expanded = design.expand(syntax.parse(source))
  if expanded.wants.is_empty() {
    fail Mistake { at: source.size, message: "nothing is wanted; add 'want 1 plant of' and a line" }
  }

  counted = plan.make(expanded) catch TooMany { line, limit } {
    statement = expanded.statement_of[line]
    noun: Text = match limit {
      :seeds => "{Propagule.of_line(line, expanded.pedigree).name}s"
      :plants => "plants"
    }

    most = "{limit.most.with_commas()} {noun}"
    fail Mistake {
      at: statement.at,
      message: "a generation of {statement.text} needs more than {most}",
    }
  }

  report.write(expanded, counted)
}
