test "a fraction is shown in its lowest terms" {
  expect "{Fraction.of(6, 16)}" == "3/8"
  expect "{Fraction.of(4, 4)}" == "1"
  expect "{Fraction.of(0, 7)}" == "0"
}

test "a product stays exact beyond 64 bits" {
  var product = Fraction.of(1, 1)
  for _ in 0..40 { product = product.times(Fraction.of(3, 4)) }
  expect "{product}" == "12157665459056928801/1208925819614629174706176"
}

test "only a fraction up to 1 has a complement" {
  expect Fraction.of(19, 20).complement() == Fraction.of(1, 20)
  expect Fraction.of(1, 1).complement() == Fraction.of(0, 1)
  expect Fraction.of(21, 20).complement() is none
}
