// Finds the crosses whose parents are related for a gene, and so aren't independent in it.
//
// If a line's parents vary in a gene, its siblings tend to be alike in it, and so does all that's
// bred from them. Such a line starts a family for that gene, unless the gene is selected in it or
// later, since each of its seeds then comes from a different plant.
part of plan

// Each pass over the pedigree follows as many families as a u64 has bits. One pass for each would
// be slow in a plan that has thousands.
const families_per_pass = 64

// Returns a list of marks for each gene. The search reads only `selected_later`, but its claims are
// about the grown lines that those genes were found in, so `slots` is passed for the proofs alone.
fn find_relatives(
  pedigree: Pedigree,
  selected_later: [Set<Size>],
  slots: ProofOnly<List<Slot>>,
) -> List<List<Bool>> {
  proved require selected_later.size == pedigree.lines.size
  proved require every id, genes in selected_later { are_selected_from(genes, id, pedigree, slots) }
  claim result.size == pedigree.gene_count
  claim every gene, marks in result { marks_relatives(marks, gene, pedigree, slots) }

  List.filled_by(
    pedigree.gene_count,
    gene => lines_from_related_parents(gene, pedigree, selected_later, slots),
  )
}

// Says of each line whether it's a cross of parents that are related for the gene, or is bred from
// one by selfing alone.
fn lines_from_related_parents(
  gene: Size,
  pedigree: Pedigree,
  selected_later: [Set<Size>],
  slots: ProofOnly<List<Slot>>,
) -> List<Bool> {
  proved require selected_later.size == pedigree.lines.size
  proved require every id, genes in selected_later { are_selected_from(genes, id, pedigree, slots) }
  claim marks_relatives(result, gene, pedigree, slots)

  families = oldest_families(gene, pedigree, selected_later, slots)
  var is_related = crosses_within(families, pedigree)
  prove every id in 0..pedigree.lines.size {
    every start in 0..pedigree.lines.size {
      if starts_family(start, gene, pedigree, slots) and is_cross_within(id, start, pedigree) {
        is_related[id]
      }
    }
  } by {
    an_oldest_family_has_the_cross(id, start, gene, pedigree, slots)
  }

  for id, line in pedigree.lines {
    // A selfed line takes its parent's mark, which is final by then.
    invariant every done in 0..id {
      is_related[done] == comes_from_relatives(done, gene, pedigree, slots)
    }

    invariant every later in id..is_related.size {
      is_related[later] == has_related_parents(later, gene, pedigree, slots)
    }

    if line.recipe.origin is :selfed(parent) { is_related[id] = is_related[parent] }
  }

  is_related
}

// Leaves out a line whose parent starts a family too, since that family includes its own.
fn oldest_families(
  gene: Size,
  pedigree: Pedigree,
  selected_later: [Set<Size>],
  slots: ProofOnly<List<Slot>>,
) -> List<LineId> {
  proved require selected_later.size == pedigree.lines.size
  proved require every id, genes in selected_later { are_selected_from(genes, id, pedigree, slots) }
  claim every id: LineId {
    result.has(id) == starts_oldest_family(id, gene, pedigree, slots)
  }

  var starts_one = List<Bool>(), oldest = List<LineId>()
  for id, line in pedigree.lines {
    invariant starts_one.size == id
    invariant every done, starts in starts_one {
      starts == starts_family(done, gene, pedigree, slots)
    }

    invariant every other: LineId {
      oldest.has(other) == (other < id and starts_oldest_family(other, gene, pedigree, slots))
    }

    parents = line.recipe.origin.parents()
    starts_one.push(
      parents.any(parent => pedigree.ratio(parent, gene).varies())
        and not selected_later[id].has(gene)
    )
    if starts_one[id] and not parents.any(parent => starts_one[parent]) { oldest.push(id) }
  }

  oldest
}

// Says of each line whether it's a cross whose parents both belong to one of these families.
fn crosses_within(families: [LineId], pedigree: Pedigree) -> List<Bool> {
  claim result.size == pedigree.lines.size
  claim every id, is_within in result {
    is_within == any start in families { is_cross_within(id, start, pedigree) }
  }

  var is_within = List.filled(pedigree.lines.size, false), done: Size = 0
  while done < families.size {
    end = min(done + families_per_pass, families.size)
    mark_crosses_within(families[done..end], pedigree, edit is_within)
    done = end
  }

  is_within
}

fn mark_crosses_within(families: [LineId], pedigree: Pedigree, edit is_within: [Bool]) {
  require families.size <= families_per_pass, is_within.size == pedigree.lines.size
  claim every id, is_marked in is_within {
    is_marked
      == ((old is_within)[id] or any start in families { is_cross_within(id, start, pedigree) })
  }

  // Each line has a bit for each family that it's in.
  var family_bits = List.filled(pedigree.lines.size, u64(0))
  for bit, start in families {
    invariant every id, bits in family_bits {
      every k in 0..64 { has_bit(bits, k) == (k < bit and families[k] == id) }
    }

    family_bits[start] |= u64(1) << bit
  }

  first = families.min() else return
  for id in first..pedigree.lines.size {
    invariant every other, bits in family_bits {
      every k in 0..64 {
        has_bit(bits, k)
          == (k < families.size
            and if other < id {
              pedigree.traces_to(other, families[k])
            } else {
              families[k] == other
            })
      }
    }

    invariant every other, is_marked in is_within {
      is_marked
        == ((old is_within)[other]
          or (other < id and any start in families { is_cross_within(other, start, pedigree) }))
    }

    match pedigree.lines[id].recipe.origin {
      :founder(_) => {}
      :cross(mother, father) => {
        if (family_bits[mother] & family_bits[father]) != 0 { is_within[id] = true }
        family_bits[id] |= family_bits[mother] | family_bits[father]
      }
      :selfed(parent) | :doubled(parent) => family_bits[id] |= family_bits[parent]
    }
  }
}
