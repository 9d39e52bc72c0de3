// Grows printed plans in the simulated glasshouse, to see that they keep their confidence and that
// their tables are true.
import ./breeder { Breeder }
import ./compiler { compile }
import ./glasshouse { follow, sample_lines }
import ./model { Founder, Model, Percent, Plant, percent }
import ./model_plan { expected_plan }
import ./printed_table { read_table }

// Any error in the odds is then far likelier to fail the test than bad luck is.
const nearly_certain = Percent { digits: "99.9999999", parts: 999_999_999, whole: 1_000_000_000 }

fn expect_wanted_plants(take breeder: Breeder, luck: u64) {
  breeder.model.settings.confidence = nearly_certain
  if expected_plan(breeder.model) is none { return }  // It's too large to grow.
  expect follow(compile(breeder.program()), breeder.model, luck)
    == breeder.model.wants.sum(want => want.plants)
}

test "a glasshouse that follows the plan gets the wanted plants" (seed: u64, luck: u64) {
  expect_wanted_plants(Breeder(seed), luck)
}

test "a glasshouse can follow a plan with many batches" (seed: u64, luck: u64) {
  expect_wanted_plants(Breeder.of_many_batches(seed), luck)
}

const three_founders =
  "genes A, B  line L0  line L1 has A, B from season 3  line L2 has het A, het B"

fn model_of_three_founders() -> Model {
  var model = Model { genes: ["A", "B"] }
  model.declare("L0", Founder { plant: Plant { egg: 0, pollen: 0 }, season: 1 })
  model.declare("L1", Founder { plant: Plant { egg: 3, pollen: 3 }, season: 3 })
  model.declare("L2", Founder { plant: Plant { egg: 1, pollen: 2 }, season: 1 })
  model
}

test "a glasshouse can follow a plan that's too large for the model" {
  plan = compile("""
    {three_founders}  confidence {nearly_certain.digits}%
    want 4 plants of L2 then self 6 times selecting het A then select het B
    """)
  expect plan.contains("Sow 153,840 seeds")
  expect follow(plan, model_of_three_founders(), 0) == 4
}

test "over many tries, a plan succeeds about as often as it promises, and no less" {
  expression = each(
    "L0 x L1 then backcross to L0 3 times selecting A, no B then self selecting fixed A",
    "L2 x L2 then select A, B then self selecting het A",
    "L2 then self 3 times then select fixed A, fixed B",
    "(L2 x L0 x L0) x (L2 x L0) then select fixed A",
    "L2 then self then double selecting A, no B",
    "L2 then double then cross with L0 then self selecting fixed A",
    "L2 then double then double selecting A, B",
    "L0 x (L2 then double) then backcross to (L2 then double) 2 times selecting fixed A",
  )

  plan = compile("{three_founders}  confidence 80%  want 2 plants of {expression}")
  model = model_of_three_founders()
  var successes = 0
  for seed in 0..2000 {
    if follow(plan, model, u64(seed)) == 2 { successes += 1 }
  }

  // At exactly 80%, the count would be 1,600 with a standard deviation of 18.
  expect 1600 - 3 * 18 <= successes <= 1800
}

// By Bernstein's inequality, luck alone puts a count further out less than once in a billion times.
fn is_likely(count: Int, tries: Int, chance: F64) -> Bool {
  expected = F64(tries) * chance
  if chance == 0.0 or chance == 1.0 { return F64(count) == expected }
  (F64(count) - expected).abs() <= 6.6 * (expected * (1.0 - chance)).sqrt() + 15.0
}

// Grows the plan many times, and returns the table's entries that its plants don't bear out.
fn false_entries(plan: Str, model: Model, tries: Int) -> List<Text> {
  samples = List.filled_by(tries, luck => sample_lines(plan, model, u64(luck)))
  var entries = List<Text>()
  for row in read_table(plan) {
    plants = samples.filter_map(sample => sample.get(row.label))
    for gene, name in model.genes {
      copies = plants.map(plant => plant.copies(gene))
      is_true = if row.chances(name) is some(chances) {
        [0, 1, 2].all(
          kind => is_likely(copies.count(each => each == kind), copies.size, chances[kind])
        )
      } else {
        // The frequency is the mean of the chances of at least one copy and of two.
        hits = List.filled_by(copies.size, at => copies[at] > at % 2).count(is_hit => is_hit)
        is_likely(hits, copies.size, row.frequency(name))
      }

      if not is_true {
        entries.push("{row.label}: {name} {row.genes.get(name) else "absent"}")
      }
    }
  }

  entries
}

test "every fraction in the table is true of the plants that a glasshouse grows" (seed: u64) {
  var breeder = Breeder.of_one_family(seed)
  breeder.model.settings.confidence = percent(95)
  breeder.model.settings.is_per_sowing = false
  plan = compile(breeder.program())
  if read_table(plan).sum(row => row.seeds) > 300 { return }  // It's too large to grow so often.
  expect false_entries(plan, breeder.model, 600) == []
}

test "the table is true of relatives, and of what's bred from them" {
  expression = each(
    "P x P",
    "P x P then self",
    "P x P then double",
    "P x P x L0",
    "(P x P) x (L2 x L0 x L0)",
    "P x P then select A",
    "L0 x P then backcross to P 3 times",
    "(P x L0) x (L1 x P)",
    "(P then double) x (P then double)",
    "(P then select A) x P",
  )

  plan = compile("{three_founders}  P = L2 then double then self  want 2 plants of {expression}")
  expect false_entries(plan, model_of_three_founders(), 2000) == []
}
