// README.md's rule for related parents, and why following the oldest families is enough to find
// them.
part of plan

spec fn Plan.marks_all_relatives(self, design: Design) -> Bool {
  @is_from_related_parents.size == design.pedigree.gene_count
    and every gene, marks in @is_from_related_parents {
      marks_relatives(marks, gene, design.pedigree, @slots)
    }
}

// A parent or donor of the line varies in the gene, which isn't selected in the line or later.
spec fn starts_family(id: Int, gene: Int, pedigree: Pedigree, slots: [Slot]) -> Bool {
  line = pedigree.lines.get(id) else return false
  parent_varies = match line.recipe.origin {
    :founder(_) => false
    :cross(mother, father) => varies_in(gene, mother, pedigree) or varies_in(gene, father, pedigree)
    :selfed(parent) | :doubled(parent) => varies_in(gene, parent, pedigree)
  }

  parent_varies and not is_selected_from(gene, id, pedigree, slots)
}

// The line is a cross, and each of its parents is `start` or is bred from it.
spec fn is_cross_within(id: Int, start: Int, pedigree: Pedigree) -> Bool {
  pedigree.lines.get(id) is some(line)
    and line.recipe.origin is :cross(mother, father)
    and pedigree.traces_to(mother, start)
    and pedigree.traces_to(father, start)
}

spec fn has_related_parents(id: Int, gene: Int, pedigree: Pedigree, slots: [Slot]) -> Bool {
  any start in 0..pedigree.lines.size {
    starts_family(start, gene, pedigree, slots) and is_cross_within(id, start, pedigree)
  }
}

// The line is a cross of related parents, or is bred from one by selfing alone.
spec fn comes_from_relatives(id: Int, gene: Int, pedigree: Pedigree, slots: [Slot]) -> Bool {
  decreases id

  line = pedigree.lines.get(id) else return false
  match line.recipe.origin {
    :selfed(parent) => comes_from_relatives(parent, gene, pedigree, slots)
    else => has_related_parents(id, gene, pedigree, slots)
  }
}

spec fn marks_relatives(marks: [Bool], gene: Int, pedigree: Pedigree, slots: [Slot]) -> Bool {
  opaque
  marks.size == pedigree.lines.size and every id, is_marked in marks {
    is_marked == comes_from_relatives(id, gene, pedigree, slots)
  }
}

// No count rests on the chances that the table leaves out, since nothing selects the gene there or
// later.
pub proof fn relatives_are_never_selected(
  id: LineId,
  gene: Size,
  pedigree: Pedigree,
  slots: [Slot],
) {
  require id < pedigree.lines.size, slots.size == pedigree.lines.size
  claim if comes_from_relatives(id, gene, pedigree, slots) {
    not is_selected_from(gene, id, pedigree, slots)
  }

  decreases id

  if pedigree.lines[id].recipe.origin is :selfed(parent) {
    relatives_are_never_selected(parent, gene, pedigree, slots)
    selections_reach_back(gene, id, parent, pedigree, slots)
  } else {
    prove every start in 0..pedigree.lines.size {
      if is_cross_within(id, start, pedigree) and is_selected_from(gene, id, pedigree, slots) {
        is_selected_from(gene, start, pedigree, slots)
      }
    } by {
      selections_reach_back(gene, id, start, pedigree, slots)
    }
  }
}

spec fn starts_oldest_family(id: Int, gene: Int, pedigree: Pedigree, slots: [Slot]) -> Bool {
  line = pedigree.lines.get(id) else return false
  starts_family(id, gene, pedigree, slots) and match line.recipe.origin {
    :founder(_) => true
    :cross(mother, father) => not starts_family(mother, gene, pedigree, slots)
      and not starts_family(father, gene, pedigree, slots)
    :selfed(parent) | :doubled(parent) => not starts_family(parent, gene, pedigree, slots)
  }
}

proof fn an_oldest_family_has_the_cross(
  id: LineId,
  start: LineId,
  gene: Int,
  pedigree: Pedigree,
  slots: [Slot],
) {
  require id < pedigree.lines.size, start < pedigree.lines.size
  claim if starts_family(start, gene, pedigree, slots) and is_cross_within(id, start, pedigree) {
    any oldest in 0..pedigree.lines.size {
      starts_oldest_family(oldest, gene, pedigree, slots) and is_cross_within(id, oldest, pedigree)
    }
  }

  decreases start

  match pedigree.lines[start].recipe.origin {
    :founder(_) => {}
    :cross(mother, father) => {
      crosses_reach_the_parents(id, start, mother, pedigree)
      crosses_reach_the_parents(id, start, father, pedigree)
      an_oldest_family_has_the_cross(id, mother, gene, pedigree, slots)
      an_oldest_family_has_the_cross(id, father, gene, pedigree, slots)
    }
    :selfed(parent) | :doubled(parent) => {
      crosses_reach_the_parents(id, start, parent, pedigree)
      an_oldest_family_has_the_cross(id, parent, gene, pedigree, slots)
    }
  }
}

proof fn crosses_reach_the_parents(id: LineId, start: LineId, parent: LineId, pedigree: Pedigree) {
  require id < pedigree.lines.size, start < pedigree.lines.size
  require pedigree.lines[start].recipe.origin.sides_taken_by(parent) > 0
  claim if is_cross_within(id, start, pedigree) { is_cross_within(id, parent, pedigree) }

  if pedigree.lines[id].recipe.origin is :cross(mother, father) {
    // Both sides of the cross trace back through `start` to its parent.
    ancestry_reaches_the_parents(mother, start, parent, pedigree)
    ancestry_reaches_the_parents(father, start, parent, pedigree)
  }
}
