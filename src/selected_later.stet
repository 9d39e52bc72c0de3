// Finds the genes that are selected in each line, or in any grown line that's bred from it.
//
// Two rules ask this. Parents that vary in such a gene give one seed from each plant, and so their
// offspring are never related for it.
part of plan

// Returns the genes for each line of the pedigree.
fn genes_selected_from(pedigree: Pedigree, slots: [Slot]) -> List<Set<Size>> {
  proved require slots.size == pedigree.lines.size
  proved require every id in 0..slots.size { schedule.has_parents_sown(slots, pedigree, id) }
  claim result.size == slots.size
  claim every id, genes in result { are_selected_from(genes, id, pedigree, slots) }

  var selected = List.filled(pedigree.lines.size, Set<Size>())
  for id, line in reverse pedigree.lines {
    invariant selected.size == slots.size
    invariant every other, genes in selected {
      every gene: Size {
        if genes.has(gene) { is_selected_from(gene, other, pedigree, slots) }
      }
    }

    invariant every done in id..slots.size {
      slots[done].sowings.is_empty() or is_passed_back(selected, done, pedigree.lines[done].recipe)
    }

    if slots[id].sowings.is_empty() { continue }
    proof selections_reach_the_parents(id, pedigree, slots)
    pass_back(edit selected, id, line.recipe)
  }

  prove every id in 0..slots.size {
    every later in 0..slots.size {
      every gene: Size {
        if pedigree.traces_to(later, id) and selects(later, gene, pedigree, slots) {
          selected[id].has(gene)
        }
      }
    }
  } by {
    selections_reach_every_ancestor(selected, gene, later, id, pedigree, slots)
  }

  selected
}

// Adds the line's own selection to its genes, and then all of its genes to its parents'.
fn pass_back(edit selected: [Set<Size>], id: LineId, recipe: Recipe) {
  claim every other, genes in selected {
    is_line_or_parent = other == id or recipe.origin.sides_taken_by(other) > 0
    every gene: Size {
      is_passed = (old selected)[id].has(gene) or recipe.selects(gene)
      genes.has(gene) == ((old selected)[other].has(gene) or (is_line_or_parent and is_passed))
    }
  }

  selected[id].add_all(recipe.selected_genes())
  match recipe.origin {
    :founder(_) => {}
    :cross(mother, father) => {
      selected[mother].add_all(selected[id])
      selected[father].add_all(selected[id])
    }
    :selfed(parent) | :doubled(parent) => selected[parent].add_all(selected[id])
  }
}
