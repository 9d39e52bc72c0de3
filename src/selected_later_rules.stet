// What it means for a gene to be selected in a line or later, and why one pass back through the
// pedigree finds all such genes.
part of plan

// The gene is selected in the line itself, or in any line that's bred from it.
spec fn is_selected_from(gene: Int, id: Int, pedigree: Pedigree, slots: [Slot]) -> Bool {
  opaque
  any later in 0..slots.size {
    pedigree.traces_to(later, id) and selects(later, gene, pedigree, slots)
  }
}

// A line that's never sown selects nothing.
spec fn selects(id: Int, gene: Int, pedigree: Pedigree, slots: [Slot]) -> Bool {
  slots.get(id) is some(slot)
    and not slot.sowings.is_empty()
    and pedigree.lines.get(id) is some(line)
    and line.recipe.selects(gene)
}

spec fn are_selected_from(genes: Set<Size>, id: Int, pedigree: Pedigree, slots: [Slot]) -> Bool {
  opaque
  every gene: Size {
    genes.has(gene) == is_selected_from(gene, id, pedigree, slots)
  }
}

// The line's genes include those that it selects, and its parents' include all of its own.
spec fn is_passed_back(selected: [Set<Size>], id: Int, recipe: Recipe) -> Bool {
  selected.get(id) is some(genes)
    and (every gene: Size {
      if recipe.selects(gene) { genes.has(gene) }
    })
    and every parent, parents_genes in selected {
      every gene: Size {
        if recipe.origin.sides_taken_by(parent) > 0 and genes.has(gene) { parents_genes.has(gene) }
      }
    }
}

proof fn selections_reach_the_parents(id: LineId, pedigree: Pedigree, slots: [Slot]) {
  require id < slots.size, slots.size == pedigree.lines.size
  claim every gene: Size {
    if selects(id, gene, pedigree, slots) { is_selected_from(gene, id, pedigree, slots) }
  }

  claim every gene: Size, parent: LineId {
    if pedigree.lines[id].recipe.origin.sides_taken_by(parent) > 0
        and is_selected_from(gene, id, pedigree, slots) {
      is_selected_from(gene, parent, pedigree, slots)
    }
  } by {
    prove every later in 0..slots.size {
      if pedigree.traces_to(later, id) { pedigree.traces_to(later, parent) }
    } by {
      ancestry_reaches_the_parents(later, id, parent, pedigree)
    }
  }
}

// The same step, over any number of generations.
proof fn selections_reach_back(
  gene: Size,
  id: LineId,
  ancestor: LineId,
  pedigree: Pedigree,
  slots: [Slot],
) {
  require id < pedigree.lines.size, slots.size == pedigree.lines.size
  claim if pedigree.traces_to(id, ancestor) and is_selected_from(gene, id, pedigree, slots) {
    is_selected_from(gene, ancestor, pedigree, slots)
  }

  decreases id

  selections_reach_the_parents(id, pedigree, slots)
  match pedigree.lines[id].recipe.origin {
    :founder(_) => {}
    :cross(mother, father) => {
      selections_reach_back(gene, mother, ancestor, pedigree, slots)
      selections_reach_back(gene, father, ancestor, pedigree, slots)
    }
    :selfed(parent) | :doubled(parent) =>
      selections_reach_back(gene, parent, ancestor, pedigree, slots)
  }
}

proof fn selections_reach_every_ancestor(
  selected: [Set<Size>],
  gene: Size,
  later: Int,
  ancestor: Int,
  pedigree: Pedigree,
  slots: [Slot],
) {
  require slots.size == pedigree.lines.size,
    selected.size == slots.size,
    0 <= later < slots.size,
    0 <= ancestor < slots.size
  require every id in 0..slots.size { schedule.has_parents_sown(slots, pedigree, id) }
  require every id in 0..slots.size {
    slots[id].sowings.is_empty() or is_passed_back(selected, id, pedigree.lines[id].recipe)
  }

  claim if pedigree.traces_to(later, ancestor)
      and not slots[later].sowings.is_empty()
      and selected[later].has(gene) {
    selected[ancestor].has(gene)
  }

  decreases later

  prove schedule.has_parents_sown(slots, pedigree, later)

  match pedigree.lines[later].recipe.origin {
    :founder(_) => {}
    :cross(mother, father) => {
      selections_reach_every_ancestor(selected, gene, mother, ancestor, pedigree, slots)
      selections_reach_every_ancestor(selected, gene, father, ancestor, pedigree, slots)
    }
    :selfed(parent) | :doubled(parent) =>
      selections_reach_every_ancestor(selected, gene, parent, ancestor, pedigree, slots)
  }
}
