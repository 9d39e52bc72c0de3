import ./quantities { Percentage }
import ./syntax { mistake_in, parse }

const expected_count = "expected a whole number from 1 to 1,000,000,000,000,000,000"

test "settings replace the defaults" {
  program = parse("""
    confidence 99% per sowing
    germination 85%
    yield 12 seeds per crossed plant
    yield 1 seed per selfed plant
    doubling 60%
    yield 4 plantlets per donor plant
    culture takes 3 seasons
    """)
  expect program.conditions == Conditions {
    confidence: Percentage.whole(99),
    scope: :per_sowing,
    germination: Percentage.whole(85),
    seeds_per_crossed_plant: 12,
    seeds_per_selfed_plant: 1,
    doubling: Percentage.whole(60),
    plantlets_per_donor_plant: 4,
    seasons_in_culture: 3,
  }
}

test "each setting but a closed season is given only once" {
  (first, second, title) = each(
    ("confidence 9%", "confidence 8%", "confidence"),
    ("germination 90%", "germination 90%", "germination"),
    ("doubling 70%", "doubling 70%", "doubling"),
    (
      "yield 2 seeds per crossed plant",
      "yield 1 seed per crossed plant",
      "yield of a crossed plant",
    ),
    ("yield 2 seeds per selfed plant", "yield 1 seed per selfed plant", "yield of a selfed plant"),
    (
      "yield 10 plantlets per donor plant",
      "yield 10 plantlets per donor plant",
      "yield of a donor plant",
    ),
    ("culture takes 2 seasons", "culture takes 2 seasons", "culture time"),
  )

  expect mistake_in("{first} {second}") == "{first.size + 1}: the {title} is already set"
}

test "a yield is a count of seeds per crossed or selfed plant, or of plantlets per donor plant" {
  expect mistake_in("yield 1 plantlet per donor plant") == "no mistake"
  expect mistake_in("yield 0 plantlets per donor plant") == "6: {expected_count}, but found '0'"
  expect mistake_in("yield 5 plants") == "8: expected 'seeds' or 'plantlets', but found 'plants'"
  expect mistake_in("yield 5 seeds per plant")
    == "18: expected 'crossed' or 'selfed', but found 'plant'"
  expect mistake_in("yield 5 seeds per donor plant")
    == "18: expected 'crossed' or 'selfed', but found 'donor'"
  expect mistake_in("yield 5 plantlets per selfed plant")
    == "22: expected 'donor', but found 'selfed'"
}

test "culture takes a count of seasons" {
  expect mistake_in("culture takes 1 season") == "no mistake"
  expect mistake_in("culture takes 0 seasons") == "14: {expected_count}, but found '0'"
  expect mistake_in("culture 2 seasons") == "8: expected 'takes', but found '2'"
}

test "closed seasons may come anywhere, in any order and more than once" {
  program = parse("""
    closed in season 9  line A from season 2  closed in season 1000000000000000000
    L = A then self  closed in season 1  want 1 plant of L  closed in season 9
    """)
  expect program.conditions.closed_seasons.keys().sorted() == [1, 9, 1_000_000_000_000_000_000]
  expect program.statements.size == 3
}

test "a closed season is one count, after its own words" {
  for number in ["0", "-1", "1.5", "1000000000000000001"] {
    expect mistake_in("closed in season {number}") == "17: {expected_count}, but found '{number}'"
  }

  expect mistake_in("closed season 3") == "7: expected 'in', but found 'season'"
  expect mistake_in("closed in 3") == "10: expected 'season', but found '3'"
  expect mistake_in("closed in season 3, 4") == "18: expected a statement, but found ','"
}
