import ./model { Model, Steps, total }

fn model_of(steps: Steps) -> Model {
  var model = Model()
  for step in steps { model.take_step(step) }
  model
}

test "a step is refused just when the model finds no plant that qualifies" (steps: Steps) {
  var model = Model()
  for step in steps {
    (statement, line) = model.preview(step)
    source = "{model.source}{statement}want 1 plant of L0"
    outcome = compile(source) catch mistake { mistake.message }
    expect outcome.starts_with(if line.kept().is_empty() { "can't select" } else { "No sowing" })
    model.take_step(step)
  }
}

test "lines are shared just when the model's histories match" (steps: Steps) {
  model = model_of(steps)
  ids = design.expand(syntax.parse(model.source)).names.values()
  for i, first in model.lines {
    for j, second in model.lines {
      expect (ids[i] == ids[j]) == (first.history() == second.history())
    }
  }
}

test "the printed fraction and last season are the model's" (steps: Steps) {
  model = model_of(steps)
  line = model.lines[model.lines.size - 1]
  printed = compile("{model.source}want 1 plant of L{model.lines.size - 1}")
  (_, some(last_season)) =
    printed.cut_text("Season {line.ready}\n") else panic("it has that season")
  expect not last_season.contains("Season") and last_season.contains("Done: 1 plant")

  kept = total(line.kept())
  all = total(line.seed)
  common = kept.gcd(all)
  if kept == all {
    expect not last_season.contains("/")
  } else {
    numerator = kept.div_rem(common)?.quotient else panic("some plant is kept")
    denominator = all.div_rem(common)?.quotient else panic("some plant is kept")
    expect last_season.contains("({numerator}/{denominator} qualify)")
  }
}
