// The lines of a breeding program, each stored once, with parents before their offspring.
import ./genetics { Genotype, Ratio, Requirement }
import ./selection { Generation }

// A line's position in its Pedigree.
pub type LineId = Size

// A line that the breeder already has, or will have by `first_season`.
pub data Founder { name: Text, genotypes: List<Genotype>, first_season: Season }

// Each doubling can take 10^18 seasons, so ten of them would overflow an Int.
pub type Season = i128 where it >= 1

// In a cross the mother comes first. She gives the cytoplasm, so the order matters.
pub type Origin = founder(Founder) | cross(LineId, LineId) | selfed(LineId) | doubled(LineId)

// All that makes a line what it is. Each parent's id stands for its own recipe, so two equal
// recipes have the same ancestry and selections all the way back to the founders.
pub data Recipe { origin: Origin, selection: List<Requirement> }

pub spec fn Recipe.selects(self, gene: Int) -> Bool {
  @selection.get(gene) is some(requirement) and requirement != :anything
}

pub fn Recipe.selected_genes(self) -> Set<Size> {
  claim every gene: Size { result.has(gene) == @selects(gene) }

  var genes = Set<Size>()
  for gene, requirement in @selection {
    if requirement != :anything { genes.add(gene) }
  }

  genes
}

pub data Line { recipe: Recipe, generation: Generation }

// Returns true if every plant that this line keeps is also a plant of the other.
fn Line.is_part_of(self, other: Line) -> Bool {
  if @recipe.origin != other.recipe.origin { return false }
  for gene, ratio in @generation.kept {
    if not ratio.share(other.recipe.selection[gene]).is_one() { return false }
  }

  true
}

pub type Pedigree {
  pub readonly gene_count: Size,
  pub readonly lines: List<Line> = [],
  ids: Map<Recipe, LineId> = Map(),
}
  // Every recipe leads to the one line that has it.
  claim every id, line in @lines { @ids.get(line.recipe) == id }
  claim every recipe, id in @ids { id < @lines.size and @lines[id].recipe == recipe }
  claim every id, line in @lines { line.recipe.origin.has_parents_before(id) }
  claim every line in @lines {
    line.generation.sown.size == @gene_count and line.generation.selection == line.recipe.selection
  }
  claim every line in @lines {
    every gene, ratio in line.generation.sown {
      is_inherited(ratio, gene, line.recipe.origin, @lines)
    }
  }

pub fn Origin.parents(self) -> List<LineId> {
  claim every id: LineId { result.has(id) == (@sides_taken_by(id) > 0) }

  match self {
    :founder(_) => []
    :cross(mother, father) => [mother, father]
    :selfed(parent) | :doubled(parent) => [parent]
  }
}

// This is 2 for a line that's crossed with itself.
pub spec fn Origin.sides_taken_by(self, id: Int) -> Int {
  match self {
    :founder(_) => 0
    :cross(mother, father) => Int(mother == id) + Int(father == id)
    :selfed(parent) | :doubled(parent) => Int(parent == id)
  }
}

pub fn Origin.has_parents_before(self, id: Int) -> Bool {
  match self {
    :founder(_) => true
    :cross(mother, father) => mother < id and father < id
    :selfed(parent) | :doubled(parent) => parent < id
  }
}

// A line's seed follows Mendel's rule from the plants that its parents' selections kept.
spec fn is_inherited(ratio: Ratio, gene: Int, origin: Origin, lines: [Line]) -> Bool {
  match origin {
    :founder(founder) => {
      founder.genotypes.get(gene) is some(declared)
        and every genotype: Genotype { (ratio.parts(genotype) > 0) == (genotype == declared) }
    }
    :cross(mother, father) => {
      kept_ratio(lines, mother, gene) is some(mothers)
        and kept_ratio(lines, father, gene) is some(fathers)
        and ratio.is_cross_of(mothers, fathers)
    }
    :selfed(parent) =>
      kept_ratio(lines, parent, gene) is some(parents) and ratio.is_selfing_of(parents)
    :doubled(donor) =>
      kept_ratio(lines, donor, gene) is some(donors) and ratio.is_doubling_of(donors)
  }
}

pub spec fn kept_ratio(lines: [Line], id: Int, gene: Int) -> Ratio? {
  (try lines.get(id)).generation.kept.get(gene)
}

// For each gene, some seed from the recipe's parents has a genotype that its selection allows.
pub spec fn Pedigree.can_produce(self, recipe: Recipe) -> Bool {
  every gene, requirement in recipe.selection {
    any genotype: Genotype {
      requirement.allows(genotype) and @can_give(recipe.origin, gene, genotype)
    }
  }
}

// Some of the parent plants that were kept have this child in their Punnett square.
pub spec fn Pedigree.can_give(self, origin: Origin, gene: Int, child: Genotype) -> Bool {
  match origin {
    :founder(founder) => founder.genotypes.get(gene) == child
    :cross(mother, father) => {
      kept_ratio(@lines, mother, gene) is some(mothers)
        and kept_ratio(@lines, father, gene) is some(fathers)
        and genetics.crossed_parts(mothers, fathers, child) > 0
    }
    :selfed(parent) => kept_ratio(@lines, parent, gene) is some(parents)
      and genetics.selfed_parts(parents, child) > 0
    :doubled(donor) =>
      kept_ratio(@lines, donor, gene) is some(donors) and genetics.doubled_parts(donors, child) > 0
  }
}

pub fn Pedigree.new(gene_count: Size) -> Pedigree { Pedigree { gene_count } }

// Returns the line with this recipe, and adds it if it's new. Fails with selection.Impossible if
// none of its plants could qualify.
pub fn Pedigree.line_for(edit self, recipe: Recipe) -> LineId {
  require recipe.origin.has_parents_before(@lines.size), recipe.selection.size == @gene_count
  claim if succeeds { result < @lines.size and @lines[result].recipe == recipe }
  claim @lines.size >= old @lines.size and @lines[..old @lines.size] == old @lines
  claim @gene_count == old @gene_count
  claim succeeds == (old self).can_produce(recipe)
  claim if fails { identical(self, old self) }

  if @ids.get(recipe) is some(known) {
    proof possible_if_parents_can_produce(self, recipe, @lines[known].generation.sown)
    return known
  }

  sown = @seed_ratios(recipe.origin)
  proof possible_if_parents_can_produce(self, recipe, sown)
  generation = selection.select(sown, recipe.selection)
  id = @lines.size
  @lines.push(Line { recipe, generation })
  @ids[recipe] = id
  id
}

pub proof fn no_line_is_made_twice(pedigree: Pedigree, first: LineId, second: LineId) {
  require first < second < pedigree.lines.size
  claim pedigree.lines[first].recipe != pedigree.lines[second].recipe
}

pub proof fn no_doubled_plant_is_het(pedigree: Pedigree, id: LineId, gene: Size) {
  require id < pedigree.lines.size, gene < pedigree.gene_count
  require pedigree.lines[id].recipe.origin is :doubled(_)
  claim pedigree.lines[id].generation.kept[gene].parts(:het) == 0

  keeps_all_that_qualifies(pedigree, id, gene, :het)
}

// A line keeps just the genotypes that its parents can give and its selection allows.
pub proof fn keeps_all_that_qualifies(
  pedigree: Pedigree,
  id: LineId,
  gene: Size,
  genotype: Genotype,
) {
  require id < pedigree.lines.size, gene < pedigree.gene_count
  claim (pedigree.lines[id].generation.kept[gene].parts(genotype) > 0)
    == (pedigree.lines[id].recipe.selection[gene].allows(genotype)
      and pedigree.can_give(pedigree.lines[id].recipe.origin, gene, genotype))

  line = pedigree.lines[id]
  seed_has_what_parents_give(
    pedigree,
    line.recipe.origin,
    gene,
    line.generation.sown[gene],
    genotype,
  )
  genetics.proportion_keeps_zeros(
    line.generation.kept[gene],
    each => line.generation.sown[gene].allowed_parts(line.recipe.selection[gene], each),
  )
}

proof fn seed_has_what_parents_give(
  pedigree: Pedigree,
  origin: Origin,
  gene: Int,
  seed: Ratio,
  child: Genotype,
) {
  require is_inherited(seed, gene, origin, pedigree.lines)
  claim (seed.parts(child) > 0) == pedigree.can_give(origin, gene, child)

  match origin {
    :founder(_) => {}
    :cross(mother, father) => {
      mothers = pedigree.lines[mother].generation.kept[gene]
      fathers = pedigree.lines[father].generation.kept[gene]
      genetics.proportion_keeps_zeros(seed, each => genetics.crossed_parts(mothers, fathers, each))
    }
    :selfed(parent) => {
      parents = pedigree.lines[parent].generation.kept[gene]
      genetics.proportion_keeps_zeros(seed, each => genetics.selfed_parts(parents, each))
    }
    :doubled(donor) => {
      donors = pedigree.lines[donor].generation.kept[gene]
      genetics.proportion_keeps_zeros(seed, each => genetics.doubled_parts(donors, each))
    }
  }
}

proof fn possible_if_parents_can_produce(pedigree: Pedigree, recipe: Recipe, sown: [Ratio]) {
  require sown.size == recipe.selection.size
  require every gene, ratio in sown { is_inherited(ratio, gene, recipe.origin, pedigree.lines) }
  claim selection.is_possible(sown, recipe.selection) == pedigree.can_produce(recipe)

  prove every gene in 0..sown.size {
    (sown[gene].qualifying_parts(recipe.selection[gene]) > 0) == any genotype: Genotype {
      recipe.selection[gene].allows(genotype) and pedigree.can_give(recipe.origin, gene, genotype)
    }
  } by {
    // The seed has each genotype just if the parents can give it.
    seed_has_what_parents_give(pedigree, recipe.origin, gene, sown[gene], :absent)
    seed_has_what_parents_give(pedigree, recipe.origin, gene, sown[gene], :het)
    seed_has_what_parents_give(pedigree, recipe.origin, gene, sown[gene], :fixed)
  }
}

fn Pedigree.seed_ratios(self, origin: Origin) -> List<Ratio> {
  claim result.size == @gene_count
  claim every gene, ratio in result { is_inherited(ratio, gene, origin, @lines) }

  var ratios = List<Ratio>()
  for gene in 0..@gene_count {
    invariant ratios.size == gene

    ratios.push(match origin {
      :founder(founder) => Ratio.only(founder.genotypes[gene])
      :cross(mother, father) => @ratio(mother, gene).crossed_with(@ratio(father, gene))
      :selfed(parent) => @ratio(parent, gene).selfed()
      :doubled(donor) => @ratio(donor, gene).doubled()
    })
  }

  ratios
}

// The ratio among the plants that the line's selection keeps.
pub fn Pedigree.ratio(self, id: LineId, gene: Size) -> read Ratio {
  @lines[id].generation.kept[gene]
}

pub fn Pedigree.is_doubled(self, id: LineId) -> Bool { @lines[id].recipe.origin is :doubled(_) }

// The line is `ancestor` itself, or was bred from it over any number of generations.
pub spec fn Pedigree.traces_to(self, id: Int, ancestor: Int) -> Bool {
  claim if result { ancestor <= id }
  decreases id

  if id == ancestor { return true }
  line = @lines.get(id) else return false
  match line.recipe.origin {
    :founder(_) => false
    :cross(mother, father) => @traces_to(mother, ancestor) or @traces_to(father, ancestor)
    :selfed(parent) | :doubled(parent) => @traces_to(parent, ancestor)
  }
}

pub proof fn ancestry_reaches_the_parents(
  later: Int,
  id: LineId,
  parent: LineId,
  pedigree: Pedigree,
) {
  require 0 <= later < pedigree.lines.size, id < pedigree.lines.size
  require pedigree.lines[id].recipe.origin.sides_taken_by(parent) > 0
  claim if pedigree.traces_to(later, id) { pedigree.traces_to(later, parent) }
  decreases later

  match pedigree.lines[later].recipe.origin {
    :founder(_) => {}
    :cross(mother, father) => {
      ancestry_reaches_the_parents(mother, id, parent, pedigree)
      ancestry_reaches_the_parents(father, id, parent, pedigree)
    }
    :selfed(earlier) | :doubled(earlier) =>
      ancestry_reaches_the_parents(earlier, id, parent, pedigree)
  }
}

// Returns true if `parent` includes all the plants of a line that this one was bred from. That's
// looser than ancestry: `Wild` will do where `Wild then select A` was crossed.
pub fn Pedigree.can_backcross_to(self, id: LineId, parent: LineId) -> Bool {
  var to_visit = @lines[id].recipe.origin.parents(), seen = Set<LineId>()
  while to_visit.pop() is some(next) {
    if seen.has(next) { continue }
    if @lines[next].is_part_of(@lines[parent]) { return true }
    seen.add(next)
    to_visit.append(@lines[next].recipe.origin.parents())
  }

  false
}
