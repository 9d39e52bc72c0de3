import unicode
import ./breeder { Breeder }
import ./helpers { hash_after_bracket, hash_in_name }

pub fn mistake_in(text: Str) -> Text {
  _ = parse(text) catch mistake { return "{mistake.at}: {mistake.message}" }
  "no mistake"
}

test "a founder has traits and a first season" {
  program = parse("genes A, B genes C line Wild has A, het B from season 3")
  expect program.genes.map(gene => gene.text) == ["A", "B", "C"]
  [:founder(wild)] = program.statements else panic("there's one founder")
  expect wild.traits.map(each => each.requirement) == [:carrier, :exactly(:het)]
  expect wild.first_season == 3
}

test "an expression is a list of steps, over any number of lines" {
  program = parse("""
    L = A x (B × C) then backcross to A 3 times selecting G, no H  # clean up
      then self then select fixed G then cross with D
    want 2 plants of L
    """)
  [:definition(_, expression), :want(_, 2, _)] = program.statements else panic("there are two")
  expect expression.steps.map(step => step.action) is [
    :cross(:group(_)),
    :backcross(:named(_), Repetition { generations: 3, traits: [_, _] }),
    :selfing(Repetition { generations: 1, traits: [] }),
    :select([_]),
    :cross(:named(_)),
  ]
}

test "a mistake says where it is and what was expected" {
  expect mistake_in("L = A x") == "7: expected a line, but found the end of the file"
  expect mistake_in("L = A x\nwant 1") == "8: expected a line, but found the reserved word 'want'"
  expect mistake_in("L = (A x B") == "10: expected ')', but found the end of the file"
  expect mistake_in("lines A") == "0: 'lines' isn't a keyword, and no '=' follows it"
  expect mistake_in("L = A then sow")
    == "11: expected 'cross', 'backcross', 'self', 'double' or 'select', but found 'sow'"
  expect mistake_in("L = A then double 2 times") == "18: expected a statement, but found '2'"
  expect mistake_in("L = A then self x B")
    == "16: after a step, write 'then cross with' or use brackets"
  expect mistake_in("L = " + "(".repeat(5000))
    == "0: the brackets nest too deeply; give an inner part a name"
}

const unreserved_words: List<Text> = [
  "closed", "culture", "donor", "double", "doubling", "in", "per", "plantlet", "plantlets",
  "season", "seasons", "takes",
]

// The word names a gene and a line, and is defined just where a step or a setting could go on.
fn expect_good_name(word: Str) {
  program = parse("genes {word}  L = A then self  {word} # a name\n = {word} then select {word}")
  expect program.statements is [_, :definition(name, _)] and name.text == word
  expect program.conditions == Conditions {}

  closing = parse("genes {word}  line {word}  {word} # a name\n = {word}  closed in season 2")
  expect closing.statements is [:founder(_), :definition(name, _)] and name.text == word
  expect closing.conditions.closed_seasons.keys() == [2]
}

// The program's own words are tried too, so that one that's added to the language isn't missed.
test "a word that isn't reserved is a good name, and can be defined after any statement" (
  seed: u64,
) {
  program = Breeder(seed).program()
  own_words = program.words().map(word => copy word)
  names =
    Set.of(unreserved_words + own_words.filter(word => mistake_in("line {word}") == "no mistake"))
  for name in names { expect_good_name(name) }
  for statement in program.replace("\n  ", " ").lines() {
    before = parse(statement)
    for name in names {
      after = parse("{statement}\n{name} = A")
      expect after.statements.last() is some(:definition(defined, _)) and defined.text == name
      expect after.statements.size == before.statements.size + 1
      expect after.conditions == before.conditions
    }
  }
}

type Reading = accepted(Program) | refused(Mistake)

fn reading_of(text: Str) -> Reading {
  :accepted(parse(text) catch mistake { return :refused(mistake) })
}

test "a # anywhere in a program is refused if it touches a word or a ), and is otherwise a comment" (
  seed: u64,
) {
  // The names then have every kind of character that a name can.
  program = Breeder(seed).program().replace("L", "Lé_-.")
  for (at, _) in unicode.char_indices(program + "\n") {
    before = program[..at]
    after = program[at..]
    reading = reading_of("{before}#{after}")
    is_in_comment = before.split('\n').last() is some(line) and line.has('#')
    follows_gap = before.chars.last() is none | some(' ' | '\n' | '(' | ',' | '=' | '%' | '×')
    if is_in_comment or follows_gap {
      line_end = after.find_or_end('\n')
      expect reading == reading_of("{before} {" ".repeat(line_end)}{after[line_end..]}")
    } else {
      message = if before.ends_with(")") { hash_after_bracket } else { hash_in_name }
      expect reading == :refused(Mistake { at, message })
    }
  }
}

test "a # in a name doesn't hide a mistake in an earlier word" {
  expect mistake_in("lines Wild#7") == "0: 'lines' isn't a keyword, and no '=' follows it"
  expect mistake_in("confidence 9% confidence 8% F#1 = A") == "14: the confidence is already set"
}

test "a # after a ) is reported even if the ) is wrong, but not before an earlier mistake" {
  expect mistake_in(each("line A)#7", "L = (A)#7", "L = Ax)#7")) == "7: {hash_after_bracket}"
  expect mistake_in("lines )#7") == "0: 'lines' isn't a keyword, and no '=' follows it"
}

test "a step can be repeated from 1 to 100 times" {
  step = each("self", "backcross to A")
  for times in 1..=100 {
    [:definition(_, expression)] =
      parse("L = A then {step} {times} times").statements else panic("there's one definition")
    expect expression.steps[0].action is :selfing(repetition) | :backcross(_, repetition)
      and repetition.generations == times
  }
}

test "any other number of times is refused at the number" (distance: u64) {
  for start in ["L = A then self ", "want 1 plant of A x (B then backcross to A "] {
    for number in ["0", "{101 + i128(distance)}", "-{distance}", "{distance}.5", "9".repeat(30)] {
      expect mistake_in("{start}{number} times")
        == "{start.size}: expected a whole number from 1 to 100, but found '{number}'"
    }
  }
}
