// A slow, plain model of a breeding program with two genes, written from the spec.
//
// It follows whole plants and every gamete that they can make, so it doesn't assume that the genes
// can be worked out apart. It identifies a line by spelling out its whole history.
import big { Nat }

pub table Ask | prefix: Str | copies: List<Int> {
  nothing     | ""          | [0, 1, 2]
  carrier     | ""          | [1, 2]
  absent      | "no "       | [0]
  het         | "het "      | [1]
  fixed       | "fixed "    | [2]
}

// How many lines back a parent is, wrapping around at the first.
type Back = Int where 0 <= it <= 5

pub type Move = cross(Back, Back) | selfing(Back) | select(Back)

pub data Step { move: Move, a: Ask, b: Ask }

pub type Steps = List<Step> where it.size <= 6

// A plant is two gametes, and a gamete has a bit for each gene.
pub data Plant { egg: Int, pollen: Int }

pub fn Plant.copies(self, gene: Int) -> Int { ((@egg >> gene) & 1) + ((@pollen >> gene) & 1) }

// Each bit of `choice` says which of the plant's two copies of a gene is passed on.
pub fn Plant.gamete(self, choice: Int) -> Int { (@egg & choice) | (@pollen & ~choice) }

pub data Line {
  ancestry: Text,
  // The numbers of copies that are allowed, for each gene.
  allowed: List<List<Int>> = [[0, 1, 2], [0, 1, 2]],
  seed: Map<Plant, Nat>,
  ready: Int,
}

pub fn Line.history(self) -> Text { "({@ancestry} keeping {@allowed})" }

pub fn Line.kept(self) -> Map<Plant, Nat> {
  var kept = copy @seed
  kept.retain((plant, _) => @allowed[0].has(plant.copies(0)) and @allowed[1].has(plant.copies(1)))
  kept
}

pub fn total(weights: Map<Plant, Nat>) -> Nat {
  var sum = Nat.zero()
  for _, weight in weights { sum = sum.add(weight) }
  sum
}

// Its lines are called L0, L1 and so on, and the first three are founders.
pub data Model { source: Text, lines: List<Line> }

pub const founder_plants = [
  Plant { egg: 0, pollen: 0 },
  Plant { egg: 3, pollen: 3 },
  Plant { egg: 1, pollen: 2 },
]

pub const founder_seasons = [1, 3, 1]

pub fn Model.new() -> Model {
  var model = Model {
    source: "genes A, B\nline L0\nline L1 has A, B from season 3\nline L2 has het A, het B\n",
    lines: [],
  }

  for index, plant in founder_plants {
    seed = Map.of_pairs([(plant, Nat.from_u64(1))])
    model.lines.push(Line { ancestry: "L{index}", seed, ready: founder_seasons[index] })
  }

  model
}

fn Model.index(self, back: Back) -> Int { (@lines.size - 1 - back).floor_mod(@lines.size) }

// Returns the statement for a step, and the line that it defines, which may have no plants.
pub fn Model.preview(self, step: Step) -> (Text, Line) {
  var (expression, line) = @unselected(step.move)
  for gene, ask in [step.a, step.b] {
    if ask == :nothing { continue }
    expression.add(" then select {ask.prefix}{["A", "B"][gene]}")
    line.allowed[gene].retain(copies => ask.copies.has(copies))
  }

  ("L{@lines.size} = {expression}\n", line)
}

// Takes the step, unless it's impossible.
pub fn Model.take_step(edit self, step: Step) {
  (statement, line) = @preview(step)
  if line.kept().is_empty() { return }
  @source.add(statement)
  @lines.push(line)
}

fn Model.unselected(self, move: Move) -> (Text, Line) {
  var seed = Map<Plant, Nat>()
  match move {
    :select(back) => ("L{@index(back)}", @lines[@index(back)])
    :selfing(back) => {
      parent = @lines[@index(back)]
      for plant, weight in parent.kept() { add_offspring(edit seed, plant, plant, weight) }
      (
        "L{@index(back)} then self",
        Line { ancestry: "self {parent.history()}", seed, ready: parent.ready + 1 },
      )
    }
    :cross(first, second) => {
      mother = @lines[@index(first)]
      father = @lines[@index(second)]
      for female, female_weight in mother.kept() {
        for male, male_weight in father.kept() {
          add_offspring(edit seed, female, male, female_weight.mul(male_weight))
        }
      }

      ancestry = "{mother.history()} x {father.history()}"
      ready = max(mother.ready, father.ready) + 1
      ("L{@index(first)} x L{@index(second)}", Line { ancestry, seed, ready })
    }
  }
}

fn add_offspring(edit seed: Map<Plant, Nat>, mother: Plant, father: Plant, weight: Nat) {
  for egg in 0..4 {
    for pollen in 0..4 {
      child = Plant { egg: mother.gamete(egg), pollen: father.gamete(pollen) }
      seed[child] = weight.add(seed.get(child) else Nat.zero())
    }
  }
}
