fn Ratio.written(self) -> Text { "{@absent}:{@het}:{@fixed}" }

fn f2() -> Ratio { Ratio.only(:het).selfed() }

test "the textbook ratios" {
  f1 = Ratio.only(:absent).crossed_with(Ratio.only(:fixed))
  expect f1.written() == "0:1:0"
  expect f1.crossed_with(Ratio.only(:absent)).written() == "1:1:0"
  expect f2().written() == "1:2:1"
  expect f2().selfed().written() == "3:2:3"
}

test "crossing two F2 plants isn't the same as selfing one" {
  expect f2().crossed_with(f2()).written() == "1:2:1"
}

test "selecting carriers enriches the next generation" {
  carriers = f2().selected(:carrier) else panic("an F2 has carriers")
  expect f2().share(:carrier) == Fraction.of(3, 4)
  expect carriers.written() == "0:2:1"
  expect carriers.selfed().share(:exactly(:fixed)) == Fraction.of(1, 2)
}

test "a backcross to a parent without the gene can't fix it" {
  expect Ratio.only(:het).crossed_with(Ratio.only(:absent)).selected(:exactly(:fixed)) is none
}

test "doubling splits the het plants evenly, and leaves the others as they are" {
  expect Genotype.all.map(genotype => Ratio.only(genotype).doubled().written())
    == ["1:0:0", "1:0:1", "0:0:1"]
  carriers = f2().selected(:carrier) else panic("an F2 has carriers")
  expect carriers.doubled().written() == "1:0:2"
  expect carriers.doubled().doubled().written() == "1:0:2"
}

test "a rare genotype is never rounded away" {
  var ratio = Ratio.only(:het)
  for _ in 0..100 { ratio = ratio.selfed() }
  expect "{ratio.share(:exactly(:het))}" == "1/1267650600228229401496703205376"
}

test "requirements combine in either order" (first: Requirement, second: Requirement) {
  expect first.combined_with(second) == second.combined_with(first)
}
