// When a parent has to give only one seed from each plant, so that seeds qualify independently.
part of plan

spec fn Plan.takes_one_each_where_needed(self, design: Design) -> Bool {
  every id, work in @work { marks_one_each(work.parents, id, design.pedigree, @slots) }
}

// A parent or donor gives one from each plant just when it varies in a gene that's selected in line
// `id` or later.
spec fn marks_one_each(parents: Parents, id: Int, pedigree: Pedigree, slots: [Slot]) -> Bool {
  opaque
  every (parent, _), needed in parents {
    needed.gives_one_each == any gene: Size {
      is_selected_from(gene, id, pedigree, slots) and varies_in(gene, parent, pedigree)
    }
  }
}

spec fn varies_in(gene: Int, id: Int, family: Pedigree) -> Bool {
  opaque
  pedigree.kept_ratio(family.lines, id, gene) is some(kept) and kept.genotype_count() > 1
}

spec fn varies_in_any(genes: Set<Size>, id: Int, family: Pedigree) -> Bool {
  any gene: Size { genes.has(gene) and varies_in(gene, id, family) }
}

proof fn later_selections_decide_one_each(
  parents: Parents,
  id: LineId,
  genes: Set<Size>,
  pedigree: Pedigree,
  slots: [Slot],
) {
  require id < pedigree.lines.size, are_selected_from(genes, id, pedigree, slots)
  require every (parent, _), needed in parents {
    needed.gives_one_each == varies_in_any(genes, parent, pedigree)
  }

  claim marks_one_each(parents, id, pedigree, slots)
}
