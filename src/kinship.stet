// Finds the crosses whose parents are related for a gene, and so aren't independent in it.
//
// If a line's parents vary in a gene, its siblings tend to be alike in it, and so does all that's
// bred from them. Such a line starts a family for that gene, unless the gene is selected in it or
// later, since each of its seeds then comes from a different plant.
part of plan

// Each pass over the pedigree follows as many families as a u64 has bits. One pass for each would
// be slow in a plan that has thousands.
const families_per_pass = 64

// Says of each line whether it's a cross of parents that are related for the gene, or is bred from
// one by selfing alone.
fn lines_from_related_parents(
  gene: Size,
  pedigree: Pedigree,
  selected_later: [Set<Size>],
) -> List<Bool> {
  families = oldest_families(gene, pedigree, selected_later)
  var is_related = List.filled(pedigree.lines.size, false)
  for some_families in families.chunks(families_per_pass) {
    mark_crosses_within(some_families, pedigree, edit is_related)
  }

  for id, line in pedigree.lines {
    if line.recipe.origin is :selfed(parent) { is_related[id] = is_related[parent] }
  }

  is_related
}

// Leaves out a line whose parent starts a family too, since that family includes its own.
fn oldest_families(gene: Size, pedigree: Pedigree, selected_later: [Set<Size>]) -> List<LineId> {
  var starts_one = List<Bool>(), oldest = List<LineId>()
  for id, line in pedigree.lines {
    parents = line.recipe.origin.parents()
    starts_one.push(
      parents.any(parent => pedigree.ratio(parent, gene).is_mixed())
        and not selected_later[id].has(gene)
    )
    if starts_one[id] and not parents.any(parent => starts_one[parent]) { oldest.push(id) }
  }

  oldest
}

// Marks each cross whose parents both belong to one of these families.
fn mark_crosses_within(families: [LineId], pedigree: Pedigree, edit is_related: [Bool]) {
  require families.size <= families_per_pass

  // Each line has a bit for each family that it belongs to.
  var belongs_to = List.filled(pedigree.lines.size, u64(0))
  for bit, start in families { belongs_to[start] |= u64(1) << bit }
  first = families.min() else return
  for id in first..pedigree.lines.size {
    match pedigree.lines[id].recipe.origin {
      :founder(_) => {}
      :cross(mother, father) => {
        if (belongs_to[mother] & belongs_to[father]) != 0 { is_related[id] = true }
        belongs_to[id] |= belongs_to[mother] | belongs_to[father]
      }
      :selfed(parent) | :doubled(parent) => belongs_to[id] |= belongs_to[parent]
    }
  }
}
