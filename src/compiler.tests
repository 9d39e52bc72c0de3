import ./glasshouse { Growth, follow }
import ./model { Model, Steps, total }

fn model_of(steps: Steps) -> Model {
  var model = Model()
  for step in steps { model.take_step(step) }
  model
}

test "a step is refused just when the model finds no plant that qualifies" (steps: Steps) {
  var model = Model()
  for step in steps {
    (statement, line) = model.preview(step)
    source = "{model.source}{statement}want 1 plant of L0"
    outcome = compile(source) catch mistake { mistake.message }
    expect outcome.starts_with(if line.kept().is_empty() { "can't select" } else { "No sowing" })
    model.take_step(step)
  }
}

test "lines are shared just when the model's histories match" (steps: Steps) {
  model = model_of(steps)
  ids = design.expand(syntax.parse(model.source)).names.values()
  for i, first in model.lines {
    for j, second in model.lines {
      expect (ids[i] == ids[j]) == (first.history() == second.history())
    }
  }
}

test "the printed fraction and last season are the model's" (steps: Steps) {
  model = model_of(steps)
  line = model.lines[model.lines.size - 1]
  printed = compile("{model.source}want 1 plant of L{model.lines.size - 1}")
  (_, some(last_season)) =
    printed.cut_text("Season {line.ready}\n") else panic("it has that season")
  expect not last_season.contains("Season") and last_season.contains("Done: 1 plant")

  kept = total(line.kept())
  all = total(line.seed)
  common = kept.gcd(all)
  if kept == all {
    expect not last_season.contains("/")
  } else {
    numerator = kept.div_rem(common)?.quotient else panic("some plant is kept")
    denominator = all.div_rem(common)?.quotient else panic("some plant is kept")
    expect last_season.contains("({numerator}/{denominator} qualify)")
  }
}

type Few = Int where 1 <= it <= 4

// Any error in the odds is then far likelier to fail the test than bad luck is.
const nearly_certain = "confidence 99.9999999%"

test "a glasshouse that follows the plan gets the wanted plants" (
  steps: Steps,
  wants: [(Few, Few); 2],
  has_losses: Bool,
  seeds_per_plant: (Few, Few),
  seed: u64,
) {
  growth = Growth {
    germination_percent: if has_losses { 90 } else { 100 },
    seeds_per_cross: 5 * seeds_per_plant.0,
    seeds_per_selfing: 7 * seeds_per_plant.1,
  }

  model = model_of(steps)
  var source = """
    {model.source}{nearly_certain}
    germination {growth.germination_percent}%
    yield {growth.seeds_per_cross} seeds per crossed plant
    yield {growth.seeds_per_selfing} seeds per selfed plant
    """
  for (plants, back) in wants {
    source.add("\nwant {plants} plants of L{max(model.lines.size - back, 0)}")
  }

  expect follow(compile(source), growth, seed) == wants[0].0 + wants[1].0
}

test "over many tries, a plan succeeds about as often as it promises, and no less" {
  expression = each(
    "L0 x L1 then backcross to L0 3 times selecting A, no B then self selecting fixed A",
    "L2 x L2 then select A, B then self selecting het A",
    "L2 then self 3 times then select fixed A, fixed B",
    "(L2 x L0 x L0) x (L2 x L0) then select fixed A",
  )

  plan = compile("{Model().source}confidence 80%  want 2 plants of {expression}")
  growth = Growth { germination_percent: 100, seeds_per_cross: 20, seeds_per_selfing: 100 }
  var successes = 0
  for seed in 0..2000 {
    if follow(plan, growth, u64(seed)) == 2 { successes += 1 }
  }

  // At exactly 80%, the count would be 1,600 with a standard deviation of 18.
  expect 1600 - 3 * 18 <= successes <= 1800
}
