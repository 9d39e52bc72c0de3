// Expands a program's expressions into a pedigree that has a line for each generation.
part design_rules

import ./conditions { Conditions }
import ./genetics { Genotype, Requirement }
import ./pedigree { Founder, LineId, Origin, Pedigree, Recipe }
import ./quantities { Count }
import ./selection { Impossible }
import ./syntax { Expression, FounderDeclaration, Operand, Program, Repetition, Step, Trait }
import ./tokens { Mistake, Name }

pub data Want { line: LineId, plants: Count }

pub data Design {
  genes: List<Text>,
  conditions: Conditions,
  pedigree: Pedigree,
  wants: List<Want> = [],
  names: Map<Text, LineId> = Map(),
  // The first statement that declares, defines or wants the line, or one that's bred from it.
  // There's none for a line that was only a step towards a selection from the same generation.
  statement_of: Map<LineId, Name> = Map(),
}

pub fn expand(program: Program) -> Design {
  var genes = List<Text>()
  for gene in program.genes {
    if genes.has(gene.text) { fail already_declared(gene) }
    genes.push(gene.text)
  }

  var design = Design { genes, conditions: program.conditions, pedigree: Pedigree(genes.size) }
  for statement in program.statements {
    match statement {
      :founder(founder) => design.define(founder.name, design.founder_line(founder))
      :definition(name, expression) => design.define(name, design.evaluate(expression))
      :want(at, plants, expression) => {
        line = design.evaluate(expression)
        design.wants.push(Want { line, plants })
        design.assign(line, Name { text: "want", at })
      }
    }
  }

  design
}

fn already_declared(name: Name) -> Mistake {
  Mistake { at: name.at, message: "{name.text} is already declared" }
}

fn Design.define(edit self, name: Name, line: LineId) {
  if @names.has(name.text) { fail already_declared(name) }
  @names[name.text] = line
  @assign(line, name)
}

// Gives the line and its ancestors to the statement, unless an earlier one has them.
fn Design.assign(edit self, line: LineId, statement: Name) {
  var to_visit: List<LineId> = [line]
  while to_visit.pop() is some(next) {
    if @statement_of.has(next) { continue }
    @statement_of[next] = statement
    to_visit.append(@pedigree.lines[next].recipe.origin.parents())
  }
}

fn Design.founder_line(edit self, founder: FounderDeclaration) -> LineId {
  genotypes = @requirements(founder.traits).map(requirement => match requirement {
    :anything => Genotype.absent
    :carrier => Genotype.fixed  // A line breeds true unless it's declared otherwise.
    :exactly(genotype) => genotype
  })

  @unselected(:founder(Founder {
    name: founder.name.text,
    genotypes,
    first_season: founder.first_season,
  }))
}

fn Design.evaluate(edit self, expression: Expression) -> LineId {
  var line = @look_up(expression.start)
  for step in expression.steps { line = @apply(line, step) }
  line
}

fn Design.look_up(edit self, operand: Operand) -> LineId {
  match operand {
    :group(inner) => @evaluate(inner.value)
    :named(name) => @names.get(name.text)
      else fail Mistake { at: name.at, message: "no line called {name.text} is declared above" }
  }
}

fn Design.apply(edit self, line: LineId, step: Step) -> LineId {
  match step.action {
    :cross(operand) => {
      father = @look_up(operand)
      @unselected(:cross(line, father))
    }
    :backcross(operand, repetition) => {
      parent = @look_up(operand)
      if not @pedigree.can_backcross_to(line, parent) {
        fail Mistake {
          at: step.at,
          message: "a backcross has to be to an ancestor; for another line, write 'cross with'",
        }
      }

      @repeat(line, repetition, mother => :cross(mother, parent))
    }
    :selfing(repetition) => @repeat(line, repetition, parent => :selfed(parent))
    :double(traits) => @select(@unselected(:doubled(line)), traits, "")
    :select(traits) => @select(line, traits, "")
  }
}

fn Design.repeat(
  edit self,
  start: LineId,
  repetition: Repetition,
  offspring_of: fn(LineId) -> Origin,
) -> LineId {
  var line = start
  for generation in 1..=repetition.generations {
    line = @unselected(offspring_of(line))
    place = if repetition.generations == 1 {
      ""
    } else {
      " in generation {generation} of {repetition.generations}"
    }

    line = @select(line, repetition.traits, place)
  }

  line
}

fn Design.unselected(edit self, origin: Origin) -> LineId {
  @pedigree.line_for(Recipe {
    origin,
    selection: List.filled(@genes.size, Requirement.anything),
  }) catch _ {
    panic("every plant passes a selection that asks nothing")
  }
}

// Selecting takes no season. It narrows the line's own selection, and makes no new generation.
// `place` tells the breeder which generation an error is about.
fn Design.select(edit self, line: LineId, traits: [Trait], place: Str) -> LineId {
  claim succeeds
    == ((old self).names_genes_once(traits) and (old self).has_plants_with(traits, line))
  claim if succeeds {
    result < @pedigree.lines.size
      and @narrows((old @pedigree).lines[line].recipe, traits, @pedigree.lines[result].recipe)
  }

  recipe = @pedigree.lines[line].recipe
  added = @requirements(traits)
  proof narrowing_is_possible_if_a_plant_qualifies(self, line, traits, added)
  @pedigree.line_for(Recipe {
    ..recipe,
    selection: selection.combine(recipe.selection, added),
  }) catch Impossible { gene } {
    name = @genes[gene]
    culprit = traits.first_where(each => each.gene.text == name) else panic("the line was possible")
    asked = culprit.requirement.written_for(name) else panic("a trait asks for something")
    fail Mistake {
      at: culprit.gene.at,
      message: "can't select {asked}{place}: in these plants {name} is {@pedigree.ratio(line, gene)}",
    }
  }
}

// Returns what the traits ask of each gene.
fn Design.requirements(self, traits: [Trait]) -> List<Requirement> {
  claim succeeds == @names_genes_once(traits)
  claim if succeeds { @lists_by_gene(traits, result) }

  var requirements = List.filled(@genes.size, Requirement.anything)
  for at, Trait { gene: name, requirement } in traits {
    invariant @names_genes_once(traits[..at]) and @lists_by_gene(traits[..at], requirements)

    gene = @genes.find(name.text)
      else fail Mistake { at: name.at, message: "{name.text} isn't listed after 'genes'" }
    if requirements[gene] != :anything {
      fail Mistake { at: name.at, message: "{name.text} is in this list twice" }
    }

    requirements[gene] = requirement
  }

  requirements
}
