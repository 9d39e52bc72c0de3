// Compares the compiler with the model, on the breeder's random programs.
import ./breeder { Breeder }
import ./model { share }
import ./model_plan { expected_plan }
import ./printed_table { read_table }
import ./schedule

test "a program is refused just when the model finds a mistake in it" (seed: u64) {
  breeder = Breeder(seed, is_careless: true)
  _ = design.expand(syntax.parse(breeder.program())) catch mistake {
    expect breeder.refusals.has(mistake.message)
    return
  }

  expect breeder.refusals.is_empty()
}

test "any line can be crossed back to, however its plants were selected" (seed: u64) {
  var breeder = Breeder(seed)
  for name, line in copy breeder.model.names {
    selection = breeder.any_selection(line)
    statement = "Back = {name}{selection} then self then backcross to {name}"
    expect design.expand(syntax.parse("{breeder.program()}\n{statement}")).names.has("Back")
  }
}

test "lines are shared just when the model's histories match" (seed: u64) {
  breeder = Breeder(seed)
  ids = design.expand(syntax.parse(breeder.program())).names
  lines = breeder.model.lines
  for first, i in breeder.model.names {
    for second, j in breeder.model.names {
      expect (ids[first] == ids[second]) == (lines[i].history() == lines[j].history())
    }
  }
}

test "every generation's fraction and first season are the model's" (seed: u64) {
  breeder = Breeder(seed)
  expanded = design.expand(syntax.parse(breeder.program()))
  lines = breeder.model.lines
  expect expanded.pedigree.lines.map(line => "{line.generation.qualifying}")
    == lines.map(line => share(line.seed, plant => line.kept.has(plant)))
  expect schedule.arrange(expanded.pedigree, expanded.wants, expanded.conditions)
      .map(slot => Int(slot.ready))
    == lines.map(line => line.ready)
}

fn expect_models_plan(breeder: Breeder) {
  expected = expected_plan(breeder.model) else return  // It's too large for the model.
  expect compile(breeder.program()) == expected
}

test "the whole printed plan is the model's" (seed: u64) { expect_models_plan(Breeder(seed)) }

test "the plan for one family is the model's" (seed: u64) {
  expect_models_plan(Breeder.of_one_family(seed))
}

test "a plan with many batches is the model's" (seed: u64) {
  expect_models_plan(Breeder.of_many_batches(seed))
}

test "a line that's numbered after a name is one of its ancestors" (seed: u64) {
  var breeder = Breeder(seed)
  breeder.want_every_line()
  expected = expected_plan(breeder.model) else return
  plan = compile(breeder.program())
  rows = read_table(plan)
  for name, _ in breeder.model.names {
    var ancestry = Set.of([name])
    for row in rows.reversed() {
      if ancestry.has(row.label) {
        ancestry.extend(row.parents)
      } else {
        expect not row.label.starts_with("{name}:")
      }
    }
  }

  expect plan == expected
}
