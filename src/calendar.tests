import ./quantities { max_count }

fn calendar(closed: [Season], culture: Count) -> Calendar { Calendar(Set.of(closed), culture) }

test "a seed waits for the end of a run of closed seasons" {
  expect calendar([5, 3, 4, 7], 2).first_clear(each(3, 4, 5, 6), 0) == 6
  expect calendar([5, 3, 4, 7], 2).first_clear(2, 0) == 2
  expect calendar([max_count], 2).first_clear(max_count, 0) == max_count + 1
}

test "a plantlet needs its own season and its donors', but not those in culture" {
  expect calendar([each(2, 5)], 3).first_clear(5, 3) == 6
  expect calendar([1, 3, 4, 6], 3).first_clear(5, 3) == 5
}

test "for every way to close ten seasons, it's the season that trying each in turn finds" {
  culture = each(1..=4)
  for choice in 0..1 << 10 {
    var closed = Set<Season>()
    for season in 1..=10 {
      if ((choice >> (season - 1)) & 1) == 1 { closed.add(season) }
    }

    for doublings in 0..=3 {
      steps = List.filled_by(doublings + 1, step => step * culture)
      lead = doublings * culture
      for from in 1..=11 {
        var sown = from
        while steps.any(step => closed.has(sown + step)) { sown += 1 }
        expect Calendar(closed, culture).first_clear(from + lead, lead) == sown + lead
      }
    }
  }
}
