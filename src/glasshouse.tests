// A simulated glasshouse, which follows a plan's printed work lists with random gametes. It knows
// only the model's genes, founders and settings, and panics if it's told to do what it can't.
import random
import ./model { Model, Percent, Plant }

type Glasshouse {
  model: read Model,
  rng: random.Rng,
  season: Int = 0,
  // The founder that a line's seed is taken from.
  stocks: Map<Text, Text> = Map(),
  seed: Map<Text, List<Plant>> = Map(),
  // This season's plants that haven't been used yet.
  growing: Map<Text, List<Plant>> = Map(),
  // Seed that can't be sown until a later season.
  ripening: Map<Text, List<Plant>> = Map(),
  // The batches that the lab has, by their line and the season in which they arrive.
  in_culture: Map<(Text, Int), List<Plant>> = Map(),
  delivered: Int = 0,
  // One of the plants that were kept, for each line.
  samples: Map<Text, Plant> = Map(),
}

// Returns how many wanted plants were delivered, or none if a sowing fell short.
pub fn follow(plan: Str, model: Model, seed: u64) -> Int? {
  var house = Glasshouse { model, rng: random.new(seed) }
  if house.work_through(plan) { house.delivered } else { none }
}

// Returns one plant of each line, up to the first sowing that falls short.
pub fn sample_lines(plan: Str, model: Model, seed: u64) -> Map<Text, Plant> {
  var house = Glasshouse { model, rng: random.new(seed) }
  _ = house.work_through(plan)
  house.samples
}

// Returns false if a sowing fell short.
fn Glasshouse.work_through(edit self, plan: Str) -> Bool {
  for line in plan.lines() {
    words = line.words().map(word => copy word.trim_chars(punctuation))
    match words {
      ["Season", number] => @start_season(number_in(number))
      ["Sow", count, _, "of", label, ..] => {
        if not @sow(label, number_in(count), words[5..]) { return false }
      }
      ["Plant", count, _, "of", label, ..] => {
        if not @plant(label, number_in(count), words[5..]) { return false }
      }
      ["Culture", ..] => @culture(words)
      ["Cross", ..] | ["Self", ..] => @pollinate(words)
      ["Done", count, _, "of", label] => @delivered += @use_plants(label, number_in(count)).size
      [label, ..] if words.has("stock") => {
        founder = if words.has("of") {
          words[(words.find("of") else panic("found")) + 1]
        } else {
          label
        }

        @stocks[label] = founder
      }
      else => {}
    }
  }

  if not @in_culture.is_empty() { panic("every batch is planted") }
  true
}

const punctuation = ascii_set(".,:()")

fn number_in(word: Str) -> Int {
  word.replace(",", "").to_int() else panic("{word} is a number")
}

fn Glasshouse.start_season(edit self, season: Int) {
  if season <= @season { panic("the seasons are in order") }
  @season = season
  @growing.clear()
  for label, seeds in @ripening { @seed[label] = seeds }
  @ripening.clear()
}

fn Glasshouse.sow(edit self, label: Str, count: Int, instructions: [Text]) -> Bool {
  @grow(label, @take_seed(label, count), @model.settings.germination, instructions)
}

fn Glasshouse.plant(edit self, label: Text, count: Int, instructions: [Text]) -> Bool {
  batch = @in_culture.swap_remove((label, @season)) else panic("{label} arrives in this season")
  if batch.size != count { panic("the batch of {label} is just what was ordered") }
  @grow(label, batch, @model.settings.doubling, instructions)
}

fn Glasshouse.grow(
  edit self,
  label: Str,
  sown: [Plant],
  survival: Percent,
  instructions: [Text],
) -> Bool {
  if @model.settings.closed.has(@season) { panic("the glasshouse is open") }
  var plants = List<Plant>()
  for plant in sown {
    if @rng.below(survival.whole) < survival.parts and @qualifies(plant, instructions) {
      plants.push(plant)
    }
  }

  keep = if instructions.find("Keep") is some(at) {
    number_in(instructions[at + 1])
  } else {
    sown.size
  }

  if plants.size < keep { return false }
  plants.truncate(keep)
  @samples[label] = plants[0]
  @growing[label] = plants
  true
}

fn Glasshouse.take_seed(edit self, label: Str, count: Int) -> List<Plant> {
  if @stocks.get(label) is some(name) {
    founder = @model.founders[name]
    if @season < founder.season { panic("{label} has arrived") }
    return List.filled(count, founder.plant)
  }

  edit packet = @seed.get(label) else panic("{label} was harvested in an earlier season")
  if packet.size < count { panic("there's enough seed of {label}") }
  packet.split_off(packet.size - count)
}

fn Glasshouse.qualifies(self, plant: Plant, instructions: [Text]) -> Bool {
  for gene, name in @model.genes {
    at = instructions.find(name) else continue
    copies = plant.copies(gene)
    is_met = match instructions[at - 1] {
      "no" => copies == 0
      "het" => copies == 1
      "fixed" => copies == 2
      else => copies > 0
    }

    if not is_met { return false }
  }

  true
}

fn Glasshouse.use_plants(edit self, label: Str, count: Int) -> List<Plant> {
  edit plants = @growing.get(label) else panic("{label} is growing")
  if plants.size < count { panic("enough plants of {label} were kept") }
  plants.split_off(plants.size - count)
}

fn Glasshouse.pollinate(edit self, words: [Text]) {
  [.., "Harvest", count, _, "of", label] = words else panic("the job ends with a harvest")
  mothers = @use_plants(words[1], number_in(words[2]))
  (fathers, seeds_each) = if words.find("x") is some(at) {
    (@use_plants(words[at + 1], number_in(words[at + 2])), @model.settings.seeds_per_cross)
  } else {
    (mothers, @model.settings.seeds_per_selfing)
  }

  seeds = number_in(count)
  if seeds > seeds_each * min(mothers.size, fathers.size) { panic("the plants give enough seed") }
  if @seed.has(label) or @ripening.has(label) { panic("{label} is only made once") }
  var harvest = List<Plant>()
  for index in 0..seeds {
    egg = mothers[index % mothers.size].gamete(@rng.below(@model.gamete_kinds()))
    pollen = fathers[index % fathers.size].gamete(@rng.below(@model.gamete_kinds()))
    harvest.push(Plant { egg, pollen })
  }

  @ripening[label] = harvest
}

fn Glasshouse.culture(edit self, words: [Text]) {
  [.., "Order", count, _, "of", label, "for", "season", promised] =
    words else panic("the job ends with an order")
  donors = @use_plants(words[1], number_in(words[2]))
  plantlets = number_in(count)
  arrival = @season + @model.settings.culture
  if number_in(promised) != arrival { panic("the lab takes as long as culture does") }
  if plantlets > @model.settings.plantlets_per_donor * donors.size {
    panic("the donors give enough plantlets")
  }

  if @in_culture.has((label, arrival)) { panic("{label} has one batch in a season") }
  var batch = List<Plant>()
  for index in 0..plantlets {
    pollen = donors[index % donors.size].gamete(@rng.below(@model.gamete_kinds()))
    batch.push(Plant { egg: pollen, pollen })
  }

  @in_culture[(label, arrival)] = batch
}
