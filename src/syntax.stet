// Parses a breeding program, whose language README.md describes. Names are resolved later.
import ./conditions { Conditions }
import ./genetics { Requirement }
import ./quantities { Count, Times, max_times }
import ./setting_syntax { Setting, parse_setting }
import ./tokens { Mistake, Name, Reader }

pub data Program {
  genes: List<Name> = [],
  conditions: Conditions = Conditions {},
  statements: List<Statement> = [],
}

pub type Statement =
  | founder(FounderDeclaration)
  | definition(Name, Expression)
  | want(at: Size, plants: Count, Expression)

pub data FounderDeclaration { name: Name, traits: List<Trait>, first_season: Count }

// A gene's name with `fixed`, `het` or `no` before it. A name alone means a carrier.
pub data Trait { gene: Name, requirement: Requirement } where requirement != :anything

// A line, and the steps that are applied to it in order.
pub data Expression { start: Operand, steps: List<Step> }

pub type Operand = named(Name) | group(Box<Expression>)

pub data Step { at: Size, action: Action }

pub type Action =
  | cross(Operand)
  | backcross(Operand, Repetition)
  | selfing(Repetition)
  | double(List<Trait>)
  | select(List<Trait>)

// The traits are selected in every one of the generations.
pub data Repetition { generations: Times, traits: List<Trait> }

pub fn parse(text: Str) -> Program {
  var reader = Reader(text), program = Program {}, given_settings = Set<Setting>()
  while not reader.peek().is_empty() {
    at = reader.position()
    if reader.eat("genes") {
      program.genes.push(reader.name("a gene"))
      while reader.eat(",") { program.genes.push(reader.name("a gene")) }
    } else if parse_setting(edit reader, edit program.conditions) is some(setting) {
      if setting.can_repeat { continue }
      if given_settings.has(setting) {
        fail Mistake { at, message: "the {setting.title} is already set" }
      }

      given_settings.add(setting)
    } else {
      program.statements.push(parse_statement(edit reader) catch TooDeep(_) {
        fail Mistake { at, message: "the brackets nest too deeply; give an inner part a name" }
      })
    }
  }

  program
}

fn parse_statement(edit reader: Reader) -> Statement {
  if reader.eat("line") { return :founder(parse_founder(edit reader)) }

  at = reader.position()
  if reader.eat("want") {
    plants = reader.count()
    reader.demand_noun("plant")
    reader.demand("of")
    return :want(at, plants, parse_expression(edit reader))
  }

  name = reader.name("a statement")
  if not reader.eat("=") {
    fail Mistake { at: name.at, message: "'{name.text}' isn't a keyword, and no '=' follows it" }
  }

  :definition(name, parse_expression(edit reader))
}

fn parse_founder(edit reader: Reader) -> FounderDeclaration {
  name = reader.name("a name for the line")
  traits: List<Trait> = if reader.eat("has") { parse_traits(edit reader) } else { [] }
  if not reader.eat("from") { return FounderDeclaration { name, traits, first_season: 1 } }
  reader.demand("season")
  FounderDeclaration { name, traits, first_season: reader.count() }
}

fn parse_expression(edit reader: Reader) -> Expression {
  max_depth 1000  // This keeps the parser, and all that walks its result, within the stack.

  start = parse_operand(edit reader)
  var steps = List<Step>()
  loop {
    at = reader.position()
    if not reader.eat("x") and not reader.eat("×") { break }
    steps.push(Step { at, action: :cross(parse_operand(edit reader)) })
  }

  while reader.eat("then") {
    at = reader.position()
    steps.push(Step { at, action: parse_action(edit reader) })
  }

  // In `A then backcross to B x C`, it wouldn't be clear what C is crossed with.
  if reader.peek() is "x" | "×" {
    fail Mistake {
      at: reader.position(),
      message: "after a step, write 'then cross with' or use brackets",
    }
  }

  Expression { start, steps }
}

fn parse_operand(edit reader: Reader) -> Operand {
  if not reader.eat("(") { return :named(reader.name("a line")) }
  inner = parse_expression(edit reader)
  reader.demand(")")
  :group(Box.of(inner))
}

fn parse_action(edit reader: Reader) -> Action {
  if reader.eat("cross") {
    reader.demand("with")
    :cross(parse_operand(edit reader))
  } else if reader.eat("backcross") {
    reader.demand("to")
    parent = parse_operand(edit reader)
    :backcross(parent, parse_repetition(edit reader))
  } else if reader.eat("self") {
    :selfing(parse_repetition(edit reader))
  } else if reader.eat("double") {
    :double(parse_selecting(edit reader))
  } else if reader.eat("select") {
    :select(parse_traits(edit reader))
  } else {
    fail reader.expected("'cross', 'backcross', 'self', 'double' or 'select'")
  }
}

fn parse_repetition(edit reader: Reader) -> Repetition {
  var repetition = Repetition { generations: 1, traits: [] }
  if reader.is_at_number() {
    repetition.generations = reader.count(most: max_times)
    reader.demand_noun("time")
  }

  repetition.traits = parse_selecting(edit reader)
  repetition
}

fn parse_selecting(edit reader: Reader) -> List<Trait> {
  if reader.eat("selecting") { parse_traits(edit reader) } else { [] }
}

fn parse_traits(edit reader: Reader) -> List<Trait> {
  var traits = List<Trait>()
  loop {
    requirement = parse_requirement(edit reader)
    traits.push(Trait { gene: reader.name("a gene"), requirement })
    if not reader.eat(",") { return traits }
  }
}

fn parse_requirement(edit reader: Reader) -> Requirement {
  if reader.eat("fixed") { return :exactly(:fixed) }
  if reader.eat("het") { return :exactly(:het) }
  if reader.eat("no") { return :exactly(:absent) }
  :carrier
}
