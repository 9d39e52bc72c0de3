// A slow, plain model of a breeding program, written from the spec and the README.
//
// It follows whole plants and every gamete that they can make, so it doesn't assume that the genes
// can be worked out apart. It identifies a line by spelling out its whole history.
import big { Nat }

pub table Ask | prefix: Str | copies: List<Int> {
  nothing     | ""          | [0, 1, 2]
  carrier     | ""          | [1, 2]
  absent      | "no "       | [0]
  het         | "het "      | [1]
  fixed       | "fixed "    | [2]
}

// A plant is two gametes, and a gamete has a bit for each gene.
pub data Plant { egg: Int, pollen: Int }

pub fn Plant.copies(self, gene: Int) -> Int { ((@egg >> gene) & 1) + ((@pollen >> gene) & 1) }

// Each bit of `choice` says which of the plant's two copies of a gene is passed on.
pub fn Plant.gamete(self, choice: Int) -> Int { (@egg & choice) | (@pollen & ~choice) }

pub data Founder { plant: Plant, season: Int }

pub data Line {
  ancestry: Text,
  // A founder has none, and its ancestry is its name. A selfed or doubled line has one.
  parents: List<Int>,
  // What's asked of each gene.
  asks: List<Ask>,
  seed: Map<Plant, Nat>,
  kept: Map<Plant, Nat>,
  // The season in which a crossed or selfed line is harvested.
  made: Int?,
  ready: Int,
}

pub fn Line.history(self) -> Text { "({@ancestry} keeping {@asks})" }

pub fn Line.is_bred_from(self, other: Line) -> Bool { @ancestry.contains(other.history()) }

pub fn Line.is_doubled(self) -> Bool { @ancestry.starts_with("double (") }

pub fn total(weights: Map<Plant, Nat>, is_counted: fn(Plant) -> Bool) -> Nat {
  var sum = Nat.zero()
  for plant, weight in weights {
    if is_counted(plant) { sum = sum.add(weight) }
  }

  sum
}

// Returns the share of the plants that pass the test, such as "0", "3/4" or "1".
pub fn share(weights: Map<Plant, Nat>, is_counted: fn(Plant) -> Bool) -> Text {
  in_lowest_terms(total(weights, is_counted), total(weights, _ => true))
}

fn in_lowest_terms(counted: Nat, all: Nat) -> Text {
  common = counted.gcd(all)
  "{divide(counted, common)}/{divide(all, common)}".trim_suffix("/1")
}

pub fn divide(number: Nat, divisor: Nat) -> Nat {
  number.div_rem(divisor)?.quotient else panic("the divisor isn't zero")
}

// Describes a gene among the plants that are kept, as in "het" or "1/2 absent, 1/2 het".
pub fn Line.genotypes(self, gene: Int) -> Text {
  var shares = List<Text>()
  for copies, genotype in ["absent", "het", "fixed"] {
    fraction = share(@kept, plant => plant.copies(gene) == copies)
    if fraction != "0" { shares.push("{fraction} {genotype}".trim_prefix("1 ")) }
  }

  shares.join(", ")
}

// The chance of fixed, plus half the chance of het.
pub fn Line.frequency(self, gene: Int) -> Text {
  two = Nat.from_u64(2)
  het = total(@kept, plant => plant.copies(gene) == 1)
  fixed = total(@kept, plant => plant.copies(gene) == 2)
  in_lowest_terms(fixed.mul(two).add(het), total(@kept, _ => true).mul(two))
}

pub fn Line.varies_in(self, gene: Int) -> Bool {
  Set.of(@kept.keys().map(plant => plant.copies(gene))).size > 1
}

pub data Percent { digits: Text, parts: Int, whole: Int }

pub fn percent(parts: Int) -> Percent { Percent { digits: "{parts}", parts, whole: 100 } }

pub data Settings {
  confidence: Percent = percent(95),
  is_per_sowing: Bool = false,
  germination: Percent = percent(100),
  seeds_per_cross: Int = 20,
  seeds_per_selfing: Int = 100,
  doubling: Percent = percent(70),
  plantlets_per_donor: Int = 10,
  culture: Int = 2,
  closed: List<Int> = [],
}

pub data Want { line: Int, plants: Int }

// A line is named by its position in `lines`.
pub data Model {
  genes: List<Text>,
  settings: Settings = Settings {},
  founders: Map<Text, Founder> = Map(),
  lines: List<Line> = [],
  names: Map<Text, Int> = Map(),
  wants: List<Want> = [],
  // Each statement's name, and the line that it declares, defines or wants.
  statements: List<(Text, Int)> = [],
}

pub fn Model.define(edit self, name: Str, line: Int) {
  @names[name] = line
  @statements.push((name, line))
}

pub fn Model.want(edit self, line: Int, plants: Int) {
  @wants.push(Want { line, plants })
  @statements.push(("want", line))
}

// All the plants of one of the line's forebears are plants of `other`, whatever selected them.
pub fn Model.can_backcross_to(self, line: Int, other: Int) -> Bool {
  @lines.any(forebear => {
    @lines[line].is_bred_from(forebear)
      and forebear.ancestry == @lines[other].ancestry
      and forebear.kept.all((plant, _) => @lines[other].kept.has(plant))
  })
}

pub fn Model.gamete_kinds(self) -> Int { 1 << @genes.size }

// Returns the traits as a breeder writes them.
pub fn Model.traits(self, asks: [Ask]) -> List<Text> {
  var traits = List<Text>()
  for gene, ask in asks {
    if ask != :nothing { traits.push("{ask.prefix}{@genes[gene]}") }
  }

  traits
}

pub fn Model.declare(edit self, name: Str, founder: Founder) {
  @founders[name] = founder
  seed = Map.of_pairs([(founder.plant, Nat.from_u64(1))])
  @define(name, @unselected(name, [], seed))
}

pub fn Model.cross(edit self, mother: Int, father: Int) -> Int {
  var seed = Map<Plant, Nat>()
  pollens = @gametes(@lines[father].kept)
  for egg, egg_weight in @gametes(@lines[mother].kept) {
    for pollen, pollen_weight in pollens {
      seed[Plant { egg, pollen }] = egg_weight.mul(pollen_weight)
    }
  }

  ancestry = "{@lines[mother].history()} x {@lines[father].history()}"
  @unselected(ancestry, [mother, father], seed)
}

fn Model.gametes(self, plants: Map<Plant, Nat>) -> Map<Int, Nat> {
  var gametes = Map<Int, Nat>()
  for plant, weight in plants {
    for choice in 0..@gamete_kinds() {
      gamete = plant.gamete(choice)
      gametes[gamete] = weight.add(gametes.get(gamete) else Nat.zero())
    }
  }

  gametes
}

pub fn Model.self_pollinate(edit self, parent: Int) -> Int {
  var seed = Map<Plant, Nat>()
  for plant, weight in @lines[parent].kept {
    for egg in 0..@gamete_kinds() {
      for pollen in 0..@gamete_kinds() {
        child = Plant { egg: plant.gamete(egg), pollen: plant.gamete(pollen) }
        seed[child] = weight.add(seed.get(child) else Nat.zero())
      }
    }
  }

  @unselected("self {@lines[parent].history()}", [parent], seed)
}

pub fn Model.double(edit self, donor: Int) -> Int {
  var plantlets = Map<Plant, Nat>()
  for pollen, weight in @gametes(@lines[donor].kept) {
    plantlets[Plant { egg: pollen, pollen }] = weight
  }

  @unselected("double {@lines[donor].history()}", [donor], plantlets)
}

// Returns none if no plant of the line qualifies.
pub fn Model.select(edit self, from: Int, asks: [Ask]) -> Int? {
  var line = copy @lines[from]
  for gene, ask in asks {
    line.kept.retain((plant, _) => ask.copies.has(plant.copies(gene)))
    if line.kept.is_empty() { return none }
    allowed = line.asks[gene].copies.filter(copies => ask.copies.has(copies))
    line.asks[gene] =
      Ask.all.first_where(both => both.copies == allowed) else panic("it has a name")
  }

  @find_or_add(line)
}

// Finds the line's seasons by trying each in turn.
fn Model.unselected(edit self, ancestry: Str, parents: [Int], seed: Map<Plant, Nat>) -> Int {
  asks = List.filled(@genes.size, Ask.nothing)
  var line = Line { ancestry, parents, asks, seed, kept: seed, made: none, ready: 1 }

  if not parents.is_empty() and not line.is_doubled() {
    var season = 1
    while not parents.all(parent => @can_grow(@lines[parent], season)) { season += 1 }
    line.made = season
  }

  while not @can_grow(line, line.ready) { line.ready += 1 }
  @find_or_add(line)
}

fn Model.can_grow(self, line: Line, season: Int) -> Bool {
  if @settings.closed.has(season) { return false }
  if line.is_doubled() {
    return @can_grow(@lines[line.parents[0]], season - @settings.culture)
  }

  if line.made is some(made) { season > made } else { season >= @founders[line.ancestry].season }
}

fn Model.find_or_add(edit self, take line: Line) -> Int {
  history = line.history()
  if @lines.find_where(known => known.history() == history) is some(found) { return found }
  @lines.push(line)
  @lines.size - 1
}
