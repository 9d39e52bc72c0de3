fn f2(genes: Size) -> List<Ratio> { List.filled(genes, Ratio.only(:het).selfed()) }

test "the fractions of independent genes multiply" {
  expect select(f2(2), [:carrier, :carrier]).qualifying == Fraction.of(9, 16)
  expect select(f2(3), [:exactly(:fixed), :anything, :exactly(:het)]).qualifying
    == Fraction.of(1, 8)
}

test "with no genes, every plant qualifies" { expect select([], []).qualifying.is_one() }

test "one impossible gene makes the combination impossible" {
  sown = f2(1) + [Ratio.only(:absent)]
  expect select(sown, [:carrier, :carrier]) fails Impossible { gene: 1 }
}

test "selections combine gene by gene" {
  expect combine([:carrier, :anything], [:exactly(:het), :carrier]) == [:exactly(:het), :carrier]
  expect combine([:anything, :carrier], [:carrier, :exactly(:absent)]) fails Impossible { gene: 1 }
}
