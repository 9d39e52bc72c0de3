// Checks what the breeder draws. A change to it could otherwise leave the tests that use its
// programs passing, with little to test.
import ./breeder { Breeder }
import ./model_plan { expected_plan }
import ./printed_table { read_table }

test "the random programs use the whole language, and most are small enough for the model" {
  var programs = "", plans = List<Text>(), refusals = ""
  for seed in 0..100 {
    breeder = Breeder(u64(seed))
    refusals.add(Breeder(u64(seed), is_careless: true).refusals.join("\n"))
    plans.push(expected_plan(breeder.model) else continue)
    programs.add(breeder.program())
  }

  expect plans.size >= 80
  for words in [
    " x (", " × ", "((", "cross with", "backcross to (", "3 times selecting", "self 2 times",
    "then select", "fixed D", "from season", "per sowing", "germination", "crossed plant",
    "selfed plant", "double selecting", "double)", "doubling", "donor plant", "culture takes",
    "closed in season",
  ] {
    expect programs.contains(words)
  }

  for words in [
    "one seed from each",
    "stock of",
    " = ",
    "wanted, 1 wanted",
    "No sowing",
    "one plantlet from each",
    "1 season in culture",
    "Closed.",
  ] {
    expect plans.any(plan => plan.contains(words))
  }

  for words in ["can't select", "in generation", "a backcross"] { expect refusals.contains(words) }
}

test "most families are small enough to grow, and many have related parents" {
  plans = List
    .filled_by(100, seed => expected_plan(Breeder.of_one_family(u64(seed)).model))
    .filter_map(plan => plan)
  expect plans.count(plan => read_table(plan).sum(row => row.seeds) <= 300) >= 80
  expect 25 <= plans.count(plan => plan.contains("related parents")) <= 75
}

test "most plans with many batches are small enough for the model" {
  var plans = List<Text>()
  for seed in 0..50 {
    plans.push(expected_plan(Breeder.of_many_batches(u64(seed)).model) else continue)
  }

  expect plans.size >= 35
  expect plans.all(plan => plan.count("  Plant ") >= 2)
  expect 10 <= plans.count(plan => plan.contains("Closed.")) <= plans.size - 10
}
