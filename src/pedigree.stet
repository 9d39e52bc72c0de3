// The lines of a breeding program, each stored once, with parents before their offspring.
import ./genetics { Genotype, Ratio, Requirement }
import ./selection { Generation }

// A line's position in its Pedigree.
pub type LineId = Size

// A line that the breeder already has, or will have by `first_season`.
pub data Founder { name: Text, genotypes: List<Genotype>, first_season: Season }

pub type Season = Int where it >= 1

// In a cross the mother comes first. She gives the cytoplasm, so the order matters.
pub type Origin = founder(Founder) | cross(LineId, LineId) | selfed(LineId)

// All that makes a line what it is. Each parent's id stands for its own recipe, so two equal
// recipes have the same ancestry and selections all the way back to the founders.
pub data Recipe { origin: Origin, selection: List<Requirement> }

pub data Line { recipe: Recipe, generation: Generation }

pub type Pedigree {
  pub readonly gene_count: Size,
  pub readonly lines: List<Line> = [],
  ids: Map<Recipe, LineId> = Map(),
}
  // Every recipe leads to the one line that has it.
  claim every id, line in @lines { @ids.get(line.recipe) == id }
  claim every recipe, id in @ids { id < @lines.size and @lines[id].recipe == recipe }
  claim every id, line in @lines { line.recipe.origin.has_parents_before(id) }
  claim every line in @lines {
    line.generation.sown.size == @gene_count and line.generation.selection == line.recipe.selection
  }
  claim every line in @lines {
    every gene, ratio in line.generation.sown {
      is_inherited(ratio, gene, line.recipe.origin, @lines)
    }
  }

pub fn Origin.parents(self) -> List<LineId> {
  match self {
    :founder(_) => []
    :cross(mother, father) => [mother, father]
    :selfed(parent) => [parent]
  }
}

pub fn Origin.has_parents_before(self, id: Int) -> Bool {
  match self {
    :founder(_) => true
    :cross(mother, father) => mother < id and father < id
    :selfed(parent) => parent < id
  }
}

// A line's seed follows Mendel's rule from the plants that its parents' selections kept.
spec fn is_inherited(ratio: Ratio, gene: Int, origin: Origin, lines: [Line]) -> Bool {
  match origin {
    :founder(founder) => {
      founder.genotypes.get(gene) is some(declared)
        and every genotype: Genotype { (ratio.parts(genotype) > 0) == (genotype == declared) }
    }
    :cross(mother, father) => {
      kept_ratio(lines, mother, gene) is some(mothers)
        and kept_ratio(lines, father, gene) is some(fathers)
        and ratio.is_cross_of(mothers, fathers)
    }
    :selfed(parent) =>
      kept_ratio(lines, parent, gene) is some(parents) and ratio.is_selfing_of(parents)
  }
}

spec fn kept_ratio(lines: [Line], id: Int, gene: Int) -> Ratio? {
  (try lines.get(id)).generation.kept.get(gene)
}

pub fn Pedigree.new(gene_count: Size) -> Pedigree { Pedigree { gene_count } }

// Returns the line with this recipe, and adds it if it's new. Fails with selection.Impossible if
// none of its plants could qualify.
pub fn Pedigree.line_for(edit self, recipe: Recipe) -> LineId {
  require recipe.origin.has_parents_before(@lines.size), recipe.selection.size == @gene_count
  claim if succeeds { result < @lines.size and @lines[result].recipe == recipe }
  claim @lines.size >= old @lines.size and @lines[..old @lines.size] == old @lines

  if @ids.get(recipe) is some(known) { return known }
  generation = selection.select(@seed_ratios(recipe.origin), recipe.selection)
  id = @lines.size
  @lines.push(Line { recipe, generation })
  @ids[recipe] = id
  id
}

pub proof fn no_line_is_made_twice(pedigree: Pedigree, first: LineId, second: LineId) {
  require first < second < pedigree.lines.size
  claim pedigree.lines[first].recipe != pedigree.lines[second].recipe
}

fn Pedigree.seed_ratios(self, origin: Origin) -> List<Ratio> {
  claim result.size == @gene_count
  claim every gene, ratio in result { is_inherited(ratio, gene, origin, @lines) }

  var ratios = List<Ratio>()
  for gene in 0..@gene_count {
    invariant ratios.size == gene

    ratios.push(match origin {
      :founder(founder) => Ratio.only(founder.genotypes[gene])
      :cross(mother, father) => @ratio(mother, gene).crossed_with(@ratio(father, gene))
      :selfed(parent) => @ratio(parent, gene).selfed()
    })
  }

  ratios
}

// The ratio among the plants that the line's selection keeps.
pub fn Pedigree.ratio(self, id: LineId, gene: Size) -> read Ratio {
  @lines[id].generation.kept[gene]
}

pub fn Pedigree.descends_from(self, id: LineId, ancestor: LineId) -> Bool {
  var to_visit = @lines[id].recipe.origin.parents(), seen = Set<LineId>()
  while to_visit.pop() is some(next) {
    if next == ancestor { return true }
    if next < ancestor or seen.has(next) { continue }
    seen.add(next)
    to_visit.append(@lines[next].recipe.origin.parents())
  }

  false
}
