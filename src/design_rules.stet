// The terms that the claims about a `select` step use.
part of design

// Each trait names a declared gene, and no two name the same one.
spec fn Design.names_genes_once(self, traits: [Trait]) -> Bool {
  every at, each in traits {
    @genes.find(each.gene.text) is not none
      and every earlier in 0..at { traits[earlier].gene.text != each.gene.text }
  }
}

// Genes are independent, so some plant has all of the traits if some plant has each.
spec fn Design.has_plants_with(self, traits: [Trait], line: LineId) -> Bool {
  every each in traits {
    @genes.find(each.gene.text) is some(gene) and @keeps_plant_with(each.requirement, gene, line)
  }
}

spec fn Design.keeps_plant_with(self, requirement: Requirement, gene: Int, line: LineId) -> Bool {
  pedigree.kept_ratio(@pedigree.lines, line, gene) is some(kept)
    and kept.qualifying_parts(requirement) > 0
}

// `after` has the parents of `before`, and allows just what both it and the traits allow.
spec fn Design.narrows(self, before: Recipe, traits: [Trait], after: Recipe) -> Bool {
  after.origin == before.origin
    and after.selection.size == before.selection.size
    and every gene, requirement in after.selection {
      every genotype: Genotype {
        requirement.allows(genotype)
          == (before.selection[gene].allows(genotype) and @traits_allow(traits, gene, genotype))
      }
    }
}

spec fn Design.traits_allow(self, traits: [Trait], gene: Int, genotype: Genotype) -> Bool {
  every each in traits {
    if @genes.find(each.gene.text) == gene { each.requirement.allows(genotype) }
  }
}

// A gene has its trait's requirement, and nothing is asked of one that has no trait.
spec fn Design.lists_by_gene(self, traits: [Trait], requirements: [Requirement]) -> Bool {
  requirements.size == @genes.size
    and (every each in traits {
      @genes.find(each.gene.text) is some(gene) and requirements[gene] == each.requirement
    })
    and every gene, requirement in requirements {
      requirement == :anything or any each in traits { @genes.find(each.gene.text) == gene }
    }
}

// The line's parents can give a plant that meets both its own selection and the requirement.
spec fn can_narrow(
  pedigree: Pedigree,
  recipe: Recipe,
  gene: Int,
  requirement: Requirement,
) -> Bool {
  recipe.selection.get(gene) is some(own) and any genotype: Genotype {
    own.allows(genotype)
      and requirement.allows(genotype)
      and pedigree.can_give(recipe.origin, gene, genotype)
  }
}

proof fn narrowing_is_possible_if_a_plant_qualifies(
  design: Design,
  line: LineId,
  traits: [Trait],
  added: [Requirement],
) {
  require line < design.pedigree.lines.size, design.lists_by_gene(traits, added)
  claim if added.size == design.pedigree.gene_count {
    design.has_plants_with(traits, line) == every gene, requirement in added {
      can_narrow(design.pedigree, design.pedigree.lines[line].recipe, gene, requirement)
    }
  }

  if added.size == design.pedigree.gene_count {
    prove every gene, requirement in added {
      design.keeps_plant_with(requirement, gene, line)
        == can_narrow(design.pedigree, design.pedigree.lines[line].recipe, gene, requirement)
    } by {
      // Each genotype is kept just if the parents give it and the line's selection allows it.
      pedigree.keeps_all_that_qualifies(design.pedigree, line, gene, :absent)
      pedigree.keeps_all_that_qualifies(design.pedigree, line, gene, :het)
      pedigree.keeps_all_that_qualifies(design.pedigree, line, gene, :fixed)
    }
  }
}
