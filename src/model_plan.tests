// The plan that README.md and NOTES.md describe for a model, worked out slowly and printed in full.
import big { Nat }
import ./model { Line, Model, Percent, divide, share, total }

// The model sows one seed at a time in exact numbers, so it gives up on a larger sowing than this.
const max_seeds = 5000

data Use { plants: Int, offspring: Int? }

data Sowing { line: Int, season: Int, uses: List<Use>, seeds: Int = 0 }

fn Sowing.keep(self) -> Int { @uses.sum(use => use.plants) }

type Plan {
  model: read Model,
  // The wanted lines and their ancestors.
  grown: List<Int>,
  sowings: List<Sowing> = [],
}

// Returns none if a sowing is too large for the model.
pub fn expected_plan(model: Model) -> Text? {
  grown = List.filled_by(model.lines.size, id => Int(id)).filter(id => {
    model.wants.any(want => want.line == id or model.lines[want.line].is_bred_from(model.lines[id]))
  })

  var plan = Plan { model, grown }
  shares = if model.settings.is_per_sowing { 1 } else { max(plan.risky_sowings(), 1) }
  for id in grown.reversed() {
    for season in plan.seasons_sown(id) {
      var sowing = Sowing { line: id, season, uses: plan.uses(id, season) }
      sowing.seeds = try plan.fewest_seeds(model.lines[id], sowing.keep(), shares)
      plan.sowings.insert(0, sowing)
    }
  }

  "{plan.summary()}\n{plan.line_table()}{plan.work_lists()}"
}

fn Plan.seasons_sown(self, id: Int) -> Set<Int> {
  var seasons = Set<Int>()
  if @model.wants.any(want => want.line == id) { seasons.add(@model.lines[id].ready) }
  for offspring in @grown {
    if @model.lines[offspring].parents.has(id) { seasons.extend(@seasons_made(offspring)) }
  }

  seasons
}

// Seed is made once, and plantlets just in time for each season that needs them.
fn Plan.seasons_made(self, id: Int) -> List<Int> {
  if @model.lines[id].parents.is_empty() { return [] }
  if @model.lines[id].made is some(season) { return [season] }
  @seasons_sown(id).map(season => season - @model.settings.culture)
}

fn Plan.survival(self, line: Line) -> Percent {
  if line.is_doubled() { @model.settings.doubling } else { @model.settings.germination }
}

fn Plan.risky_sowings(self) -> Int {
  @grown
    .filter(id => {
      line = @model.lines[id]
      @survival(line).parts < @survival(line).whole or line.kept != line.seed
    })
    .sum(id => @seasons_sown(id).size)
}

fn Plan.uses(self, id: Int, season: Int) -> List<Use> {
  var uses = @model.wants
    .filter(want => want.line == id and season == @model.lines[id].ready)
    .map(want => Use { plants: want.plants, offspring: none })
  for offspring in @grown.reversed() {
    if not @seasons_made(offspring).has(season) { continue }
    for parent in @model.lines[offspring].parents {
      if parent == id {
        uses.push(Use { plants: @parent_plants(id, offspring, season), offspring })
      }
    }
  }

  uses
}

fn Plan.harvest(self, id: Int) -> Int {
  @sowings.sum(sowing => if sowing.line == id { sowing.seeds } else { 0 })
}

// The plantlets that are ordered in this season.
fn Plan.order(self, id: Int, season: Int) -> Int {
  arrival = season + @model.settings.culture
  @sowings.sum(batch => if batch.line == id and batch.season == arrival { batch.seeds } else { 0 })
}

fn Plan.parent_plants(self, parent: Int, offspring: Int, season: Int) -> Int {
  line = @model.lines[offspring]
  (needed, per_plant) = if line.is_doubled() {
    (@order(offspring, season), @model.settings.plantlets_per_donor)
  } else if line.parents.size == 1 {
    (@harvest(offspring), @model.settings.seeds_per_selfing)
  } else {
    (@harvest(offspring), @model.settings.seeds_per_cross)
  }

  if @gives_one_seed_each(parent, offspring) { needed } else { needed.ceil_div(per_plant) }
}

fn Plan.gives_one_seed_each(self, parent: Int, offspring: Int) -> Bool {
  for later in @grown {
    if not @traces_to(later, offspring) { continue }
    for gene, ask in @model.lines[later].asks {
      if ask != :nothing and @model.lines[parent].varies_in(gene) { return true }
    }
  }

  false
}

fn nat(number: Int) -> Nat { Nat.from_u64(u64(number)) }

// Adds up the chance that each seed in turn gives the last plant that's needed, until the chance
// that's left is within one of `shares` equal parts of the risk.
fn Plan.fewest_seeds(self, line: Line, keep: Int, shares: Int) -> Int? {
  (good, all) = @chance(line)
  bad = all.checked_sub(good) else panic("a chance is at most 1")
  confidence = @model.settings.confidence
  whole = confidence.whole * shares
  needed = whole - (confidence.whole - confidence.parts)
  var just_enough = good.pow(keep), enough = Nat.zero(), outcomes = all.pow(keep)
  for seeds in keep..=max_seeds {
    enough = enough.mul(all).add(just_enough)
    if enough.mul(nat(whole)).compare(outcomes.mul(nat(needed))) >= 0 { return seeds }
    just_enough = divide(just_enough.mul(bad.mul(nat(seeds))), nat(seeds + 1 - keep))
    outcomes = outcomes.mul(all)
  }

  none
}

// A seed comes up and qualifies in the first number of ways, out of the second.
fn Plan.chance(self, line: Line) -> (Nat, Nat) {
  good = total(line.kept, _ => true).mul(nat(@survival(line).parts))
  all = total(line.seed, _ => true).mul(nat(@survival(line).whole))
  common = good.gcd(all)
  (divide(good, common), divide(all, common))
}

fn counted(count: Int, noun: Str) -> Text { count.with_noun(noun, "{noun}s") }

fn Plan.summary(self) -> Text {
  settings = @model.settings
  succeeds_with = "succeeds with at least {settings.confidence.digits}% confidence"
  risky = "{counted(@risky_sowings(), "sowing")} left to chance"
  promise: Text = if @risky_sowings() == 0 {
    "No sowing is left to chance"
  } else if settings.is_per_sowing {
    "Each sowing by itself {succeeds_with}, with {risky}"
  } else {
    "The whole plan {succeeds_with}, over {risky}"
  }

  var text = "{promise}.\nIt assumes {settings.germination.digits}% germination, "
    + "{counted(settings.seeds_per_cross, "seed")} per crossed plant "
    + "and {settings.seeds_per_selfing} per selfed plant.\n"
  if @sowings.any(sowing => @model.lines[sowing.line].is_doubled()) {
    text += "It assumes {settings.doubling.digits}% doubling, "
      + "{counted(settings.plantlets_per_donor, "plantlet")} per donor plant "
      + "and {counted(settings.culture, "season")} in culture.\n"
  }

  text
}

fn Plan.names(self, id: Int) -> List<Text> {
  @model.names.keys().filter(name => @model.names[name] == id)
}

fn Plan.owner(self, id: Int) -> Text {
  (name, _) = @model.statements.first_where(((_, line)) => @traces_to(line, id))
    else panic("a grown line leads to a wanted one")
  name
}

fn Plan.label(self, id: Int) -> Text {
  if @names(id) is [name, ..] { return name }
  statement = @owner(id)
  number =
    @grown.count(other => other <= id and @names(other).is_empty() and @owner(other) == statement)
  "{statement}:{number}"
}

fn Plan.line_table(self) -> Text {
  var rows: List<List<Text>> = [["Line", "Seeds", "From", "Genes of the plants kept"]]
  for id in @grown {
    rows.push([
      if @names(id).is_empty() { @label(id) } else { @names(id).join(" = ") },
      @harvest(id).with_commas(),
      @source(id),
      @genes(id),
    ])
  }

  widths =
    [0, 1, 2].map(column => rows.map(row => row[column].size).max() else panic("it has a heading"))
  rows
    .map(row => {
      cells = [
        row[0].pad_end(widths[0]),
        row[1].pad_start(widths[1]),
        row[2].pad_end(widths[2]),
        row[3],
      ]
      "{cells.join("  ")}\n"
    })
    .join("")
}

fn Plan.source(self, id: Int) -> Text {
  line = @model.lines[id]
  match line.parents {
    [mother, father] => "{@label(mother)} x {@label(father)}"
    [donor] if line.is_doubled() => "{@label(donor)} doubled"
    [parent] => "{@label(parent)} selfed"
    _ if @label(id) == line.ancestry => "stock"
    else => "stock of {line.ancestry}"
  }
}

fn Plan.traces_to(self, id: Int, ancestor: Int) -> Bool {
  id == ancestor or @model.lines[id].is_bred_from(@model.lines[ancestor])
}

// Tries each line against README.md's three conditions.
fn Plan.is_from_related_parents(self, id: Int, gene: Int) -> Bool {
  line = @model.lines[id]
  match line.parents {
    [mother, father] => @grown.any(common => {
      @traces_to(mother, common)
        and @traces_to(father, common)
        and @model.lines[common].parents.any(parent => @model.lines[parent].varies_in(gene))
        and not @grown.any(later => {
          @traces_to(later, common) and @model.lines[later].asks[gene] != :nothing
        })
    })
    [parent] => not line.is_doubled() and @is_from_related_parents(parent, gene)
    else => false
  }
}

fn Plan.genes(self, id: Int) -> Text {
  line = @model.lines[id]
  var present = List<Text>()
  for gene, name in @model.genes {
    if @is_from_related_parents(id, gene) {
      present.push("{name} frequency {line.frequency(gene)} (from related parents)")
    } else if line.kept.any((plant, _) => plant.copies(gene) > 0) {
      present.push("{name} {line.genotypes(gene)}")
    }
  }

  if present.is_empty() { "none" } else { present.join("; ") }
}

fn Plan.work_lists(self) -> Text {
  var text = ""
  closed = @model.settings.closed.filter(season => @sowings.any(sowing => sowing.season > season))
  for season in Set.of(@sowings.map(sowing => sowing.season) + closed).keys().sorted() {
    text.add("\nSeason {season}\n")
    if closed.has(season) { text.add("  Closed.\n") }
    for sowing in @sowings {
      if sowing.season == season { text.add("  {@sowing_job(sowing)}\n") }
    }

    for id in @grown {
      if @seasons_made(id).has(season) { text.add("  {@breeding_job(id, season)}\n") }
    }

    for want in @model.wants {
      if @model.lines[want.line].ready == season {
        text.add("  Done: {counted(want.plants, "plant")} of {@label(want.line)}.\n")
      }
    }
  }

  text
}

fn Plan.sowing_job(self, sowing: Sowing) -> Text {
  line = @model.lines[sowing.line]
  var job = if line.is_doubled() {
    "Plant {counted(sowing.seeds, "plantlet")} of {@label(sowing.line)}."
  } else {
    "Sow {counted(sowing.seeds, "seed")} of {@label(sowing.line)}."
  }

  traits = @model.traits(line.asks)
  if not traits.is_empty() {
    qualifying: Text = if line.kept == line.seed {
      "all"
    } else {
      share(line.seed, plant => line.kept.has(plant))
    }

    job.add(" Select {traits.join(", ")} ({qualifying} qualify).")
  }

  uses = sowing.uses.map(use => {
    purpose: Text = if use.offspring is some(id) { "for {@label(id)}" } else { "wanted" }
    "{use.plants.with_commas()} {purpose}"
  })

  keep = " Keep {counted(sowing.keep(), "plant")}"
  if uses.size > 1 { return "{job}{keep}: {uses.join(", ")}." }
  if sowing.seeds > sowing.keep() { "{job}{keep}." } else { job }
}

fn Plan.breeding_job(self, id: Int, season: Int) -> Text {
  is_doubled = @model.lines[id].is_doubled()
  one_each = if is_doubled { ", one plantlet from each" } else { ", one seed from each" }
  sides = @model.lines[id].parents.map(parent => {
    plants = @parent_plants(parent, id, season)
    note = if plants > 1 and @gives_one_seed_each(parent, id) { one_each } else { "" }
    "{@label(parent)} ({counted(plants, "plant")}{note})"
  })

  if is_doubled {
    order = "Order {counted(@order(id, season), "plantlet")} of {@label(id)}"
    return "Culture {sides[0]}. {order} for season {season + @model.settings.culture}."
  }

  verb = if sides.size == 1 { "Self" } else { "Cross" }
  "{verb} {sides.join(" x ")}. Harvest {counted(@harvest(id), "seed")} of {@label(id)}."
}
