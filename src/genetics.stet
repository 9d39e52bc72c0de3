// How one gene is inherited. Genes are independent, so a plant's genes are worked out one by one.
import big { Nat }
import ./fraction { Fraction, divide_exactly, nat }

// Whether a plant has no copy of a gene, one or two.
pub type Genotype = absent | het | fixed

// What a selection asks of one gene.
pub type Requirement = anything | carrier | exactly(Genotype)

pub fn Requirement.allows(self, genotype: Genotype) -> Bool {
  match self {
    :anything => true
    :carrier => genotype != :absent
    :exactly(required) => genotype == required
  }
}

// Returns the requirement as a breeder writes it, or none if it asks nothing.
pub fn Requirement.written_for(self, gene: Str) -> Text? {
  match self {
    :anything => none
    :carrier => gene
    :exactly(:absent) => "no {gene}"
    :exactly(genotype) => "{genotype.name} {gene}"
  }
}

// Returns the requirement that's met by the plants that meet both, or none if no plant could.
pub fn Requirement.combined_with(self, other: Requirement) -> Requirement? {
  claim every genotype: Genotype {
    (@allows(genotype) and other.allows(genotype))
      == (result is some(both) and both.allows(genotype))
  }

  match (self, other) {
    (:exactly(genotype), _) => if other.allows(genotype) { self } else { none }
    (_, :exactly(genotype)) => if @allows(genotype) { other } else { none }
    (:anything, _) => other
    (:carrier, _) => self
  }
}

// The ratio of one gene's genotypes among the plants of a line, such as 1:2:1 in an F2.
pub type Ratio { absent: Nat, het: Nat, fixed: Nat }
  claim @absent.value() + @het.value() + @fixed.value() > 0

pub Ratio is Shown {
  fn text(self) -> Text {
    var shares = List<Text>()
    for genotype in Genotype.all {
      share = @share(:exactly(genotype))
      if share.is_one() { return genotype.name }
      if not share.is_zero() { shares.push("{share} {genotype.name}") }
    }

    shares.join(", ")
  }
}

pub spec fn Ratio.parts(self, genotype: Genotype) -> Int {
  match genotype {
    :absent => @absent.value()
    :het => @het.value()
    :fixed => @fixed.value()
  }
}

pub spec fn sum_over_genotypes(parts: fn(Genotype) -> Int) -> Int {
  parts(:absent) + parts(:het) + parts(:fixed)
}

pub spec fn Ratio.all_parts(self) -> Int { sum_over_genotypes(genotype => @parts(genotype)) }

// The three numbers are this ratio, multiplied by one positive factor.
pub spec fn Ratio.is_in_proportion(self, absent: Int, het: Int, fixed: Int) -> Bool {
  total = absent + het + fixed
  total > 0
    and @parts(:absent) * total == absent * @all_parts()
    and @parts(:het) * total == het * @all_parts()
    and @parts(:fixed) * total == fixed * @all_parts()
}

pub proof fn proportion_keeps_zeros(ratio: Ratio, parts: fn(Genotype) -> Int) {
  require ratio.is_in_proportion(parts(:absent), parts(:het), parts(:fixed))
  claim every genotype: Genotype { (ratio.parts(genotype) > 0) == (parts(genotype) > 0) } by {
    scaling_keeps_order(0, ratio.parts(genotype), sum_over_genotypes(parts))
    scaling_keeps_order(0, parts(genotype), ratio.all_parts())
  }
}

fn Ratio.in_lowest_terms(absent: Nat, het: Nat, fixed: Nat) -> Ratio {
  proved require absent.value() + het.value() + fixed.value() > 0
  claim result.is_in_proportion(absent.value(), het.value(), fixed.value())
  claim (result.parts(:absent) > 0) == (absent.value() > 0)
  claim (result.parts(:het) > 0) == (het.value() > 0)
  claim (result.parts(:fixed) > 0) == (fixed.value() > 0)

  common = absent.gcd(het).gcd(fixed)
  Ratio {
    absent: divide_exactly(absent, common),
    het: divide_exactly(het, common),
    fixed: divide_exactly(fixed, common),
  }
}

// The ratio in a line whose plants all have this genotype.
pub fn Ratio.only(genotype: Genotype) -> Ratio {
  claim every other: Genotype { (result.parts(other) > 0) == (other == genotype) }

  match genotype {
    :absent => Ratio { absent: nat(1), het: nat(0), fixed: nat(0) }
    :het => Ratio { absent: nat(0), het: nat(1), fixed: nat(0) }
    :fixed => Ratio { absent: nat(0), het: nat(0), fixed: nat(1) }
  }
}

pub spec fn Ratio.genotype_count(self) -> Int {
  sum_over_genotypes(genotype => min(@parts(genotype), 1))
}

// Returns true if the plants don't all have the same genotype.
pub fn Ratio.varies(self) -> Bool {
  claim result == (@genotype_count() > 1)

  if @absent.is_zero() {
    not @het.is_zero() and not @fixed.is_zero()
  } else {
    not @het.is_zero() or not @fixed.is_zero()
  }
}

// Mendel's rule: how many of the four cells of two plants' Punnett square give this child.
pub spec fn punnett(mother: Genotype, father: Genotype, child: Genotype) -> Int {
  (egg_1, egg_2) = alleles(mother)
  (pollen_1, pollen_2) = alleles(father)
  cell(egg_1, pollen_1, child)
    + cell(egg_1, pollen_2, child)
    + cell(egg_2, pollen_1, child)
    + cell(egg_2, pollen_2, child)
}

spec fn alleles(genotype: Genotype) -> (Bool, Bool) {
  match genotype {
    :absent => (false, false)
    :het => (true, false)
    :fixed => (true, true)
  }
}

spec fn cell(egg: Bool, pollen: Bool, child: Genotype) -> Int {
  if alleles(child) == (egg or pollen, egg and pollen) { 1 } else { 0 }
}

pub spec fn crossed_parts(mother: Ratio, father: Ratio, child: Genotype) -> Int {
  sum_over_genotypes(m => {
    sum_over_genotypes(f => mother.parts(m) * father.parts(f) * punnett(m, f, child))
  })
}

pub spec fn selfed_parts(parent: Ratio, child: Genotype) -> Int {
  sum_over_genotypes(p => parent.parts(p) * punnett(p, p, child))
}

pub spec fn doubled_parts(donor: Ratio, child: Genotype) -> Int {
  sum_over_genotypes(d => donor.parts(d) * doubled_gametes(d, child))
}

// How many of a plant's two gametes give this child, when each is paired with a copy of itself.
spec fn doubled_gametes(donor: Genotype, child: Genotype) -> Int {
  (pollen_1, pollen_2) = alleles(donor)
  cell(pollen_1, pollen_1, child) + cell(pollen_2, pollen_2, child)
}

pub spec fn Ratio.is_cross_of(self, mother: Ratio, father: Ratio) -> Bool {
  @is_in_proportion(
    crossed_parts(mother, father, :absent),
    crossed_parts(mother, father, :het),
    crossed_parts(mother, father, :fixed),
  )
}

pub spec fn Ratio.is_selfing_of(self, parent: Ratio) -> Bool {
  @is_in_proportion(
    selfed_parts(parent, :absent),
    selfed_parts(parent, :het),
    selfed_parts(parent, :fixed),
  )
}

pub spec fn Ratio.is_doubling_of(self, donor: Ratio) -> Bool {
  @is_in_proportion(
    doubled_parts(donor, :absent),
    doubled_parts(donor, :het),
    doubled_parts(donor, :fixed),
  )
}

// The offspring of a random plant of this line and a random plant of another.
pub fn Ratio.crossed_with(self, father: Ratio) -> Ratio {
  claim result.is_cross_of(self, father)

  // A gene never comes from nowhere, and is never fixed unless both parents can pass it on.
  claim if not @has_carriers() and not father.has_carriers() { not result.has_carriers() }
  claim (result.parts(:fixed) > 0) == (@has_carriers() and father.has_carriers())

  (eggs_without, eggs_with) = @gametes()
  (pollen_without, pollen_with) = father.gametes()
  absent = eggs_without.mul(pollen_without)
  het = eggs_without.mul(pollen_with).add(eggs_with.mul(pollen_without))
  fixed = eggs_with.mul(pollen_with)
  proof gametes_give_punnett_squares(
    self,
    father,
    eggs_without.value(),
    eggs_with.value(),
    pollen_without.value(),
    pollen_with.value(),
  )
  Ratio.in_lowest_terms(absent, het, fixed)
}

proof fn gametes_give_punnett_squares(
  mother: Ratio,
  father: Ratio,
  eggs_without: Int,
  eggs_with: Int,
  pollen_without: Int,
  pollen_with: Int,
) {
  require eggs_without == 2 * mother.parts(:absent) + mother.parts(:het)
  require eggs_with == 2 * mother.parts(:fixed) + mother.parts(:het)
  require pollen_without == 2 * father.parts(:absent) + father.parts(:het)
  require pollen_with == 2 * father.parts(:fixed) + father.parts(:het)
  claim crossed_parts(mother, father, :absent) == eggs_without * pollen_without
  claim crossed_parts(mother, father, :het)
    == eggs_without * pollen_with + eggs_with * pollen_without
  claim crossed_parts(mother, father, :fixed) == eggs_with * pollen_with
}

pub spec fn Ratio.has_carriers(self) -> Bool { @parts(:het) + @parts(:fixed) > 0 }

// Returns the ratio of gametes without the gene to gametes with it.
fn Ratio.gametes(self) -> (Nat, Nat) {
  (@absent.add(@absent).add(@het), @fixed.add(@fixed).add(@het))
}

// The offspring of a random plant of this line and its own pollen. That differs from crossing two
// plants of the line, since both gametes come from the same genotype.
pub fn Ratio.selfed(self) -> Ratio {
  claim result.is_selfing_of(self)
  claim result.has_carriers() == @has_carriers()

  Ratio.in_lowest_terms(
    @absent.mul(nat(4)).add(@het),
    @het.mul(nat(2)),
    @fixed.mul(nat(4)).add(@het),
  )
}

// The doubled haploids from the pollen of a random plant of this line.
pub fn Ratio.doubled(self) -> Ratio {
  claim result.is_doubling_of(self)
  claim result.parts(:het) == 0
  claim result.has_carriers() == @has_carriers()

  (pollen_without, pollen_with) = @gametes()
  Ratio.in_lowest_terms(pollen_without, nat(0), pollen_with)
}

pub spec fn Ratio.allowed_parts(self, requirement: Requirement, genotype: Genotype) -> Int {
  if requirement.allows(genotype) { @parts(genotype) } else { 0 }
}

pub spec fn Ratio.qualifying_parts(self, requirement: Requirement) -> Int {
  sum_over_genotypes(genotype => @allowed_parts(requirement, genotype))
}

pub spec fn Ratio.is_selection_from(self, seed: Ratio, requirement: Requirement) -> Bool {
  @is_in_proportion(
    seed.allowed_parts(requirement, :absent),
    seed.allowed_parts(requirement, :het),
    seed.allowed_parts(requirement, :fixed),
  )
}

// Returns the ratio among the plants that meet the requirement, or none if no plant does.
pub fn Ratio.selected(self, requirement: Requirement) -> Ratio? {
  claim (result is none) == (@qualifying_parts(requirement) == 0)
  claim if result is some(kept) { kept.is_selection_from(self, requirement) }

  // No plant is kept that the breeder asked to discard.
  claim if result is some(kept) {
    every genotype: Genotype {
      if kept.parts(genotype) > 0 { requirement.allows(genotype) }
    }
  }

  (absent, het, fixed) = @allowed(requirement)
  if absent.is_zero() and het.is_zero() and fixed.is_zero() { return none }
  Ratio.in_lowest_terms(absent, het, fixed)
}

// Returns the fraction of plants that meet the requirement.
pub fn Ratio.share(self, requirement: Requirement) -> Fraction {
  claim result.equals(@qualifying_parts(requirement), @all_parts())

  (absent, het, fixed) = @allowed(requirement)
  Fraction(absent.add(het).add(fixed), @absent.add(@het).add(@fixed))
}

// Returns the chance of fixed plus half the chance of het. Unlike the ratio, it doesn't depend on
// which plants were paired.
pub fn Ratio.frequency(self) -> Fraction {
  claim result.equals(2 * @parts(:fixed) + @parts(:het), 2 * @all_parts())

  (without_gene, with_gene) = @gametes()
  Fraction(with_gene, with_gene.add(without_gene))
}

fn Ratio.allowed(self, requirement: Requirement) -> (Nat, Nat, Nat) {
  (
    if requirement.allows(:absent) { @absent } else { nat(0) },
    if requirement.allows(:het) { @het } else { nat(0) },
    if requirement.allows(:fixed) { @fixed } else { nat(0) },
  )
}
