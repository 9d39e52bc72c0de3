// Selecting plants for several independent genes at once. Each list has one item for each gene.
import ./fraction { Fraction }
import ./genetics { Ratio, Requirement }

// No plant can meet what was asked of this gene.
pub data Impossible { gene: Size }

// A generation's plants, before and after selection.
pub type Generation {
  pub readonly selection: List<Requirement>,
  pub readonly sown: List<Ratio>,
  pub readonly kept: List<Ratio>,
  pub readonly qualifying: Fraction,
}
  claim @selection.size == @sown.size and @kept.size == @sown.size
  claim every gene in 0..@sown.size { @kept[gene].is_selection_from(@sown[gene], @selection[gene]) }
  claim @qualifying.equals(
    qualifying_combinations(@sown, @selection, @sown.size),
    all_combinations(@sown, @sown.size),
  )
  claim @qualifying.numerator.value() > 0

// Since genes are independent, the parts of the first `genes` of them multiply.
spec fn qualifying_combinations(sown: [Ratio], selection: [Requirement], genes: Int) -> Int {
  if not 0 < genes <= min(sown.size, selection.size) { return 1 }
  qualifying_combinations(sown, selection, genes - 1)
    * sown[genes - 1].qualifying_parts(selection[genes - 1])
}

spec fn all_combinations(sown: [Ratio], genes: Int) -> Int {
  if not 0 < genes <= sown.size { return 1 }
  all_combinations(sown, genes - 1) * sown[genes - 1].all_parts()
}

pub spec fn is_possible(sown: [Ratio], selection: [Requirement]) -> Bool {
  every gene in 0..min(sown.size, selection.size) {
    sown[gene].qualifying_parts(selection[gene]) > 0
  }
}

pub fn select(sown: [Ratio], selection: [Requirement]) -> Generation {
  require sown.size == selection.size
  claim succeeds == is_possible(sown, selection)
  claim if succeeds { result.sown == sown and result.selection == selection }

  var kept = List<Ratio>(), qualifying = Fraction.of(1, 1)
  for gene, ratio in sown {
    invariant kept.size == gene and qualifying.numerator.value() > 0
    invariant every done in 0..gene { sown[done].qualifying_parts(selection[done]) > 0 }
    invariant every done in 0..gene { kept[done].is_selection_from(sown[done], selection[done]) }
    invariant qualifying.equals(
      qualifying_combinations(sown, selection, gene),
      all_combinations(sown, gene),
    )

    kept.push(ratio.selected(selection[gene]) else fail Impossible { gene })
    qualifying = qualifying.times(ratio.share(selection[gene]))
  }

  Generation { selection, sown, kept, qualifying }
}

// Returns the selection that keeps only the plants that both of these keep.
pub fn combine(first: [Requirement], second: [Requirement]) -> List<Requirement> {
  require first.size == second.size
  claim if succeeds { result.size == first.size }
  claim succeeds
    == every gene in 0..first.size { first[gene].combined_with(second[gene]) is not none }
  claim if succeeds {
    every gene in 0..first.size { first[gene].combined_with(second[gene]) == result[gene] }
  }

  var both = List<Requirement>()
  for gene, requirement in first {
    both.push(requirement.combined_with(second[gene]) else fail Impossible { gene })
  }

  both
}
