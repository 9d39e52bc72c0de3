// A breeder who writes random programs in the whole language, and follows each one in the model.
//
// Generated syntax trees would nearly all be refused, so the breeder looks at the model to choose
// traits that some plant has, and ancestors to backcross to.
import random
import ./model { Ask, Founder, Model, Percent, Plant, Settings, percent }

pub type Breeder {
  rng: random.Rng,
  // A careless breeder sometimes doesn't look.
  is_careless: Bool,
  statements: List<Text> = [],
  pub model: Model,
  // The messages that would be right for the first mistake, of which a step may have several.
  pub readonly refusals: List<Text> = [],
}

pub fn Breeder.new(seed: u64, is_careless: Bool = false) -> Breeder {
  var breeder = Breeder.with_no_lines(seed, most_genes: 4, is_careless: is_careless)
  for _ in 0..=breeder.rng.below(3) { breeder.declare_founder() }
  for _ in 0..breeder.rng.below(7) {
    match breeder.rng.below(6) {
      0 => breeder.declare_founder()
      1 | 2 => breeder.want()
      else => breeder.define()
    }
  }

  breeder.want()
  breeder
}

// Left to chance, few programs cross two close relatives and leave a gene unselected. This breeder
// makes each line from the latest few, and seldom selects.
pub fn Breeder.of_one_family(seed: u64) -> Breeder {
  var breeder = Breeder.with_no_lines(seed, most_genes: 2, is_careless: false)
  for _ in 0..2 { breeder.declare_founder() }
  for _ in 0..4 + breeder.rng.below(6) { breeder.define_relative() }
  names = breeder.model.names.keys()
  for name in [names[names.size - 1], one_of(edit breeder.rng, names)] {
    breeder.write_want(breeder.named(name), 1)
  }

  breeder
}

// Left to chance, few programs double a line twice, or need it in several seasons. This breeder
// ends with a statement that does.
pub fn Breeder.of_many_batches(seed: u64) -> Breeder {
  var breeder = Breeder(seed)
  breeder.want_many_batches()
  breeder
}

fn Breeder.with_no_lines(seed: u64, most_genes: Int, is_careless: Bool) -> Breeder {
  var rng = random.new(seed)
  model = Model { genes: gene_names[..=rng.below(most_genes)], settings: any_settings(edit rng) }
  Breeder { rng, is_careless, model }
}

const gene_names: List<Text> = ["A", "B", "C", "D"]

fn one_of<T: Copy>(edit rng: random.Rng, choices: [T]) -> T { choices[rng.below(choices.size)] }

fn any_settings(edit rng: random.Rng) -> Settings {
  with_places = Percent { digits: "99.5", parts: 995, whole: 1000 }
  Settings {
    confidence: one_of(edit rng, [percent(10), percent(50), percent(75), percent(95), with_places]),
    is_per_sowing: rng.below(3) == 0,
    germination: one_of(edit rng, [
      percent(50),
      percent(90),
      with_places,
      percent(100),
      percent(100),
    ]),
    seeds_per_cross: one_of(edit rng, [1, 5, 12, 20]),
    seeds_per_selfing: one_of(edit rng, [1, 7, 30, 100]),
    doubling: one_of(edit rng, [percent(50), percent(70), with_places, percent(100)]),
    plantlets_per_donor: one_of(edit rng, [1, 3, 10, 40]),
    culture: one_of(edit rng, [1, 2, 2, 3]),
    closed: List.filled_by(one_of(edit rng, [0, 0, 1, 3, 8]), _ => 1 + rng.below(16)),
  }
}

// Leaves out the settings that have their defaults.
pub fn Breeder.program(self) -> Text {
  settings = @model.settings
  var lines = ["genes {@model.genes.join(", ")}"] + @statements
  if settings.is_per_sowing {
    lines.push("confidence {settings.confidence.digits}% per sowing")
  } else if settings.confidence != percent(95) {
    lines.insert(0, "confidence {settings.confidence.digits}%")
  }

  if settings.germination != percent(100) {
    lines.insert(2, "germination {settings.germination.digits}%")
  }

  if settings.seeds_per_cross != 20 {
    lines.push("yield {settings.seeds_per_cross} seeds per crossed plant")
  }

  if settings.seeds_per_selfing != 100 {
    lines.push("yield {settings.seeds_per_selfing} seeds per selfed plant")
  }

  if settings.doubling != percent(70) { lines.insert(2, "doubling {settings.doubling.digits}%") }
  if settings.plantlets_per_donor != 10 {
    plantlets = settings.plantlets_per_donor.with_noun("plantlet", "plantlets")
    lines.insert(0, "yield {plantlets} per donor plant")
  }

  if settings.culture != 2 {
    lines.push("culture takes {settings.culture.with_noun("season", "seasons")}")
  }

  for season in settings.closed {
    lines.insert(season % (lines.size + 1), "closed in season {season}")
  }

  lines.join("\n")
}

fn Breeder.next_name(self) -> Text { "L{@model.names.size}" }

fn Breeder.declare_founder(edit self) {
  name = @next_name()
  founder = Founder { plant: @any_plant(), season: one_of(edit @rng, [1, 1, 2, 5]) }
  @model.declare(name, founder)
  var asks = List<Ask>()
  for gene in 0..@model.genes.size {
    spellings = [[Ask.nothing, :absent], [Ask.het, :het], [Ask.carrier, :fixed]]
    asks.push(one_of(edit @rng, spellings[founder.plant.copies(gene)]))
  }

  var statement = "line {name}{@clause(" has", asks)}"
  if founder.season > 1 { statement.add(" from season {founder.season}") }
  @statements.push(statement)
}

fn Breeder.any_plant(edit self) -> Plant {
  Plant { egg: @rng.below(@model.gamete_kinds()), pollen: @rng.below(@model.gamete_kinds()) }
}

// Returns the traits in any order after these words, or nothing if there are no traits.
fn Breeder.clause(edit self, words: Str, asks: [Ask]) -> Text {
  var traits = @model.traits(asks)
  @rng.shuffle(edit traits)
  if traits.is_empty() { "" } else { "{words} {traits.join(", ")}" }
}

fn Breeder.define(edit self) {
  name = @next_name()
  expression = @expression(2)
  @model.define(name, expression.line)
  @statements.push("{name} = {expression.text}  # then self")
}

fn Breeder.define_relative(edit self) {
  names = @model.names.keys()
  name = @next_name()
  mother = one_of(edit @rng, names.last_items(2))
  father = one_of(edit @rng, names.last_items(4))
  parent = @model.names[mother]
  var expression = match @rng.below(6) {
    0 | 1 => Expression { text: "{mother} then self", line: @model.self_pollinate(parent) }
    2 => Expression { text: "{mother} then double", line: @model.double(parent) }
    else => Expression {
      text: "{mother} x {father}",
      line: @model.cross(parent, @model.names[father]),
    }
  }

  if @rng.below(8) == 0 { @narrow(edit expression) }
  @model.define(name, expression.line)
  @statements.push("{name} = {expression.text}")
}

// The same statement is sometimes written twice.
fn Breeder.want(edit self) {
  expression = @expression(2)
  plants = one_of(edit @rng, [1, 1, 2, 3, 4, 25])
  for _ in 0..one_of(edit @rng, [1, 1, 1, 2]) { @write_want(expression, plants) }
}

fn Breeder.write_want(edit self, expression: Expression, plants: Int) {
  @model.want(expression.line, plants)
  @statements.push("want {plants.with_noun("plant", "plants")} of {expression.text}")
}

fn Breeder.want_many_batches(edit self) {
  var expression = @operand(0)
  for _ in 0..=@rng.below(2) { @double(edit expression) }
  doubled = expression.line
  @cross(edit expression, "then cross with", 0)
  expression.text.add(" then backcross to {@spell(doubled)}")
  @repeat(edit expression, doubled)
  @write_want(expression, 1)
}

// Left to chance, few programs want the unselected form of a generation that they selected before.
pub fn Breeder.want_every_line(edit self) {
  for line in 0..@model.lines.size { @write_want(Expression { text: @spell(line), line }, 1) }
}

data Expression { text: Text, line: Int }

// Brackets nest up to `depth` deep.
fn Breeder.expression(edit self, depth: Int) -> Expression {
  var expression = @operand(depth)
  for _ in 0..one_of(edit @rng, [0, 0, 1, 1, 2]) {
    @cross(edit expression, if @rng.below(4) == 0 { "×" } else { "x" }, depth)
  }

  for _ in 0..@rng.below(depth + 2) {
    match @rng.below(7) {
      0 => @cross(edit expression, "then cross with", depth)
      1 | 2 => @backcross(edit expression)
      3 => {
        expression.text.add("\n  then self")
        @repeat(edit expression, none)
      }
      4 => @double(edit expression)
      else => @narrow(edit expression)
    }
  }

  expression
}

fn Breeder.operand(edit self, depth: Int) -> Expression {
  match @rng.below(8) {
    0 if depth > 0 => {
      inner = @expression(depth - 1)
      Expression { text: "({inner.text})", line: inner.line }
    }
    1 => {
      line = @rng.below(@model.lines.size)
      Expression { text: @spell(line), line }
    }
    else => @named(one_of(edit @rng, @model.names.keys()))
  }
}

fn Breeder.named(self, name: Str) -> Expression {
  Expression { text: name, line: @model.names[name] }
}

// Writes out a line that already exists, in words that may not be those that first made it.
fn Breeder.spell(edit self, id: Int) -> Text {
  for name, named in @model.names {
    if named == id and @rng.below(4) > 0 { return name }
  }

  line = @model.lines[id]
  origin: Text = match line.parents {
    [mother, father] => "{@spell(mother)} x {@spell(father)}"
    [donor] if line.is_doubled() => "{@spell(donor)} then double"
    [parent] => "{@spell(parent)} then self"
    else => line.ancestry
  }

  "({origin}{@clause(" then select", line.asks)})"
}

fn Breeder.cross(edit self, edit expression: Expression, words: Str, depth: Int) {
  father = @operand(depth)
  expression.text.add(" {words} {father.text}")
  expression.line = @model.cross(expression.line, father.line)
}

fn Breeder.double(edit self, edit expression: Expression) {
  plantlets = @model.double(expression.line)
  asks = @choose_traits(plantlets)
  expression.text.add(" then double{@clause(" selecting", asks)}")
  expression.line = @select(plantlets, asks, "")
}

fn Breeder.narrow(edit self, edit expression: Expression) {
  asks = @choose_traits(expression.line)
  expression.text.add(@clause(" then select", asks))
  expression.line = @select(expression.line, asks, "")
}

fn Breeder.slips(edit self) -> Bool { @is_careless and @rng.below(3) == 0 }

fn Breeder.backcross(edit self, edit expression: Expression) {
  all = List.filled_by(@model.lines.size, id => Int(id))
  ancestors = all.filter(id => @model.can_backcross_to(expression.line, id))
  choices = if @slips() { all } else { ancestors }
  if choices.is_empty() { return }
  parent = one_of(edit @rng, choices)
  if not ancestors.has(parent) and @refusals.is_empty() {
    @refusals = ["a backcross has to be to an ancestor; for another line, write 'cross with'"]
  }

  expression.text.add(" then backcross to {@spell(parent)}")
  @repeat(edit expression, parent)
}

// Crosses with `father` for some generations, or self-pollinates if there's none.
fn Breeder.repeat(edit self, edit expression: Expression, father: Int?) {
  times = one_of(edit @rng, [1, 1, 2, 3])
  if times > 1 or @rng.below(4) == 0 { expression.text.add(" {times.with_noun("time", "times")}") }
  var asks = List<Ask>()
  for generation in 1..=times {
    offspring = if father is some(pollen) {
      @model.cross(expression.line, pollen)
    } else {
      @model.self_pollinate(expression.line)
    }

    if generation == 1 { asks = @choose_traits(offspring) }
    place: Text = if times > 1 { " in generation {generation} of {times}" } else { "" }
    expression.line = @select(offspring, asks, place)
  }

  expression.text.add(@clause(" selecting", asks))
}

// Describes some of the genes of one of the line's plants.
fn Breeder.choose_traits(edit self, line: Int) -> List<Ask> {
  plant = if @slips() { @any_plant() } else { one_of(edit @rng, @model.lines[line].kept.keys()) }
  var asks = List<Ask>()
  for gene in 0..@model.genes.size {
    asks.push(one_of(edit @rng, Ask.all.filter(ask => ask.copies.has(plant.copies(gene)))))
  }

  asks
}

// Returns a `select` step that some of the line's plants pass, or sometimes nothing.
pub fn Breeder.any_selection(edit self, line: Int) -> Text {
  @clause(" then select", @choose_traits(line))
}

// If no plant qualifies, this notes the mistake and goes on from the line as it was.
fn Breeder.select(edit self, id: Int, asks: [Ask], place: Str) -> Int {
  if @model.select(id, asks) is some(selected) { return selected }
  if not @refusals.is_empty() { return id }
  line = @model.lines[id]
  for gene, ask in asks {
    if line.kept.any((plant, _) => ask.copies.has(plant.copies(gene))) { continue }
    name = @model.genes[gene]
    @refusals.push(
      "can't select {ask.prefix}{name}{place}: in these plants {name} is {line.genotypes(gene)}"
    )
  }

  if @refusals.is_empty() {
    panic("a combination is only impossible if one of its traits is")
  }

  id
}
