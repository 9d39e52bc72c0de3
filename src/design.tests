import ./helpers { design_of }

fn is_same_line(first: Str, second: Str) -> Bool {
  design = design_of("First = {first}  Second = {second}")
  design.names["First"] == design.names["Second"]
}

fn qualifying(expression: Str) -> Text {
  design = design_of("want 1 plant of {expression}")
  "{design.pedigree.lines[design.wants[0].line].generation.qualifying}"
}

fn mistake_in(statements: Str) -> Text {
  _ = design_of(statements) catch mistake { return mistake.message }
  "no mistake"
}

test "a line is shared however it's written" {
  expect is_same_line("F1", "(Farm) then cross with Wild")
  expect is_same_line("F1 then backcross to Farm 2 times", "Farm x Wild x Farm x Farm")
  expect is_same_line("F1 then self selecting A, B", "F1 then self then select B then select A")
  expect is_same_line("F1 then self selecting A then select het A", "F1 then self selecting het A")
}

test "lines that differ in ancestry or in any generation's selection aren't shared" {
  expect not is_same_line("F1", "Wild x Farm")
  expect not is_same_line("F1 then self", "F1 x F1")
  expect not is_same_line("F1 then self 2 times selecting A", "F1 then self 2 times then select A")
  expect not is_same_line("F1 x Farm then select A", "F1 x Farm then select het A")
}

test "a repeated step selects in every generation" {
  expect qualifying("F1 then backcross to Farm 3 times selecting A, B") == "1/4"
  expect qualifying("F1 then backcross to Farm 3 times then select A, B") == "1/64"
  expect qualifying("F1 then self selecting fixed A, no B") == "1/16"
}

test "an impossible selection is an error, even in a line that isn't wanted" {
  expect mistake_in("L = F1 x Farm then select B, fixed A")
    == "can't select fixed A: in these plants A is 1/2 absent, 1/2 het"
  expect mistake_in("L = Farm then select A") == "can't select A: in these plants A is absent"
  expect mistake_in("L = F1 then self selecting no A then select A")
    == "can't select A: in these plants A is absent"
  expect mistake_in("L = F1 then backcross to Wild 2 times selecting no B")
    == "can't select no B in generation 1 of 2: in these plants B is 1/2 het, 1/2 fixed"
}

test "names have to be declared, and only once" {
  expect mistake_in("L = L x Farm") == "no line called L is declared above"
  expect mistake_in("line F1") == "F1 is already declared"
  expect mistake_in("genes B") == "B is already declared"
  expect mistake_in("line L has C") == "C isn't listed after 'genes'"
  expect mistake_in("line L has A, no A") == "A is in this list twice"
}

test "a backcross is to an ancestor" {
  expect mistake_in("line Other  L = F1 then backcross to Other")
    == "a backcross has to be to an ancestor; for another line, write 'cross with'"
}

test "a line is still an ancestor if its plants were selected before they were bred from" {
  expect is_same_line(
    "Farm x (Wild then select A) then backcross to Wild",
    "Farm x (Wild then select A) x Wild",
  )
  expect mistake_in(
    each(
      "L = F1 then select A then self then backcross to F1",
      "F2 = F1 then self  Best = F2 then select fixed A  L = Best x Farm then backcross to F2",
    )
  ) == "no mistake"
}

test "a selection from an ancestor is one too, just if it keeps all the plants that were bred from" {
  expect mistake_in("L = F1 then backcross to (Wild then select A)") == "no mistake"
  expect mistake_in("""
    F2 = F1 then self
    L = (F2 then select A) x Farm then backcross to (F2 then select fixed A)
    """)
    .starts_with("a backcross has to be to an ancestor")
}

test "a doubled line is shared by the usual rule, and never with a selfed line" {
  expect is_same_line("F1 then double selecting A", "Farm x Wild then double then select A")
  expect not is_same_line("F1 then double selecting A", "F1 then double selecting fixed A")
  expect not is_same_line("Wild then double", "Wild then self")
}

test "a doubled line has no het plants, and its donors are its ancestors" {
  expect qualifying("F1 then double selecting fixed A, no B") == "1/4"
  expect mistake_in("L = F1 then double selecting het A")
    == "can't select het A: in these plants A is 1/2 absent, 1/2 fixed"
  expect mistake_in("L = F1 then double then backcross to {each("F1", "Wild")}") == "no mistake"
}
