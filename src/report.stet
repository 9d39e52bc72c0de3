// Writes a plan as a table of its lines, and a work list for each season.
import unicode
import ./design { Design }
import ./pedigree { LineId, Pedigree, Season }
import ./plan { Plan, Sowing, Use }

type Report {
  design: read Design,
  plan: read Plan,
  // The names of each line that's sown, with parents before their offspring.
  names: Map<LineId, List<Text>>,
}

// What a line's plants are grown from, and the word for putting it in the soil.
pub table Propagule | verb: Str {
  seed              | "Sow"
  plantlet          | "Plant"
}

pub fn Propagule.of_line(id: LineId, pedigree: Pedigree) -> Propagule {
  if pedigree.is_doubled(id) { :plantlet } else { :seed }
}

pub fn write(design: Design, plan: Plan) -> Text {
  report = Report { design, plan, names: name_lines(design, plan) }
  "{report.summary()}\n{report.line_table()}{report.work_lists()}"
}

// A line with no name of its own is numbered after the statement that it belongs to. That can't be
// mistaken for a name, since none has a colon.
fn name_lines(design: Design, plan: Plan) -> Map<LineId, List<Text>> {
  var names = Map<LineId, List<Text>>()
  for id, work in plan.work {
    if not work.sowings.is_empty() { names[id] = [] }
  }

  for name, id in design.names {
    if edit names.get(id) is some(own) { own.push(name) }
  }

  var numbers = Map<Text, Int>()
  for id, edit own in names {
    if not own.is_empty() { continue }
    statement = design.statement_of[id].text
    numbers.increment(statement)
    own = ["{statement}:{numbers[statement]}"]
  }

  names
}

// A shared line goes by its first name.
fn Report.label(self, id: LineId) -> Str { @names[id][0] }

fn Report.summary(self) -> Text {
  var sentences: List<Text> = [@promise(), @seed_assumptions()]
  if @names.any((id, _) => @propagule(id) == :plantlet) { sentences.push(@plantlet_assumptions()) }
  "{sentences.join("\n")}\n"
}

fn Report.promise(self) -> Text {
  confidence = "at least {@design.conditions.confidence.digits}% confidence"
  risky = counted(@plan.risky_sowings, "sowing")
  match @design.conditions.scope {
    _ if @plan.risky_sowings == 0 => "No sowing is left to chance."
    :whole_plan => "The whole plan succeeds with {confidence}, over {risky} left to chance."
    :per_sowing => "Each sowing by itself succeeds with {confidence}, with {risky} left to chance."
  }
}

fn Report.seed_assumptions(self) -> Text {
  conditions = @design.conditions
  crossed = counted(conditions.seeds_per_crossed_plant, "seed")
  selfed = conditions.seeds_per_selfed_plant.with_commas()
  "It assumes {conditions.germination.digits}% germination, {crossed} per crossed plant "
    + "and {selfed} per selfed plant."
}

fn Report.plantlet_assumptions(self) -> Text {
  conditions = @design.conditions
  plantlets = counted(conditions.plantlets_per_donor_plant, "plantlet")
  seasons = counted(conditions.seasons_in_culture, "season")
  "It assumes {conditions.doubling.digits}% doubling, {plantlets} per donor plant "
    + "and {seasons} in culture."
}

fn Report.line_table(self) -> Text {
  var rows: List<List<Text>> = [["Line", "Seeds", "From", "Genes of the plants kept"]]
  for id, names in @names {
    rows.push([names.join(" = "), @plan.work[id].seeds.with_commas(), @source(id), @genes(id)])
  }

  unicode.format_table(rows, [:left, :right])
}

fn Report.source(self, id: LineId) -> Text {
  match @design.pedigree.lines[id].recipe.origin {
    :founder(founder) => if founder.name == @label(id) {
      "stock"
    } else {
      "stock of {founder.name}"
    }
    :cross(mother, father) => "{@label(mother)} x {@label(father)}"
    :selfed(parent) => "{@label(parent)} selfed"
    :doubled(donor) => "{@label(donor)} doubled"
  }
}

// Leaves out the genes that no plant has.
fn Report.genes(self, id: LineId) -> Text {
  var present = List<Text>()
  for gene, name in @design.genes {
    ratio = @design.pedigree.ratio(id, gene)
    if @plan.is_from_related_parents[gene][id] {
      present.push("{name} frequency {ratio.frequency()} (from related parents)")
    } else if not ratio.share(:carrier).is_zero() {
      present.push("{name} {ratio}")
    }
  }

  if present.is_empty() { "none" } else { present.join("; ") }
}

// A season's jobs are in the order that they're done.
fn Report.work_lists(self) -> Text {
  var jobs = Map<Season, List<Text>>()
  for id, _ in @names {
    for season, sowing in @plan.work[id].sowings {
      jobs.get_or_insert(season, []).push(@sowing_job(id, sowing))
    }
  }

  for id, _ in @names {
    for (season, job) in @breeding_jobs(id) { jobs[season].push(job) }
  }

  for want in @design.wants {
    jobs[@plan.slots[want.line].ready].push(
      "Done: {counted(want.plants, "plant")} of {@label(want.line)}."
    )
  }

  last_season = jobs.keys().max() else panic("something is wanted")
  for season in @design.conditions.closed_seasons {
    if season < last_season { jobs.get_or_insert(season, []).push("Closed.") }
  }

  var text = ""
  for season in jobs.keys().sorted() {
    text.add("\nSeason {season}\n")
    for job in jobs[season] { text.add("  {job}\n") }
  }

  text
}

fn Report.sowing_job(self, id: LineId, sowing: Sowing) -> Text {
  line = @design.pedigree.lines[id]
  var job = "{@propagule(id).verb} {@amount_of(id, sowing.seeds)}."
  var traits = List<Text>()
  for gene, requirement in line.recipe.selection {
    if requirement.written_for(@design.genes[gene]) is some(written) { traits.push(written) }
  }

  if not traits.is_empty() {
    qualifying = line.generation.qualifying
    share: Text = if qualifying.is_one() { "all" } else { "{qualifying}" }
    job.add(" Select {traits.join(", ")} ({share} qualify).")
  }

  kept = counted(sowing.keep, "plant")
  if sowing.uses.size > 1 {
    job.add(" Keep {kept}: {sowing.uses.map(use => @use_text(use)).join(", ")}.")
  } else if sowing.keep < sowing.seeds {
    job.add(" Keep {kept}.")
  }

  job
}

fn Report.use_text(self, use: Use) -> Text {
  match use.purpose {
    :wanted(_) => "{use.plants.with_commas()} wanted"
    :parent_of(offspring) | :donor_of(offspring, _) =>
      "{use.plants.with_commas()} for {@label(offspring)}"
  }
}

// Returns the jobs that make the line, each with its season.
fn Report.breeding_jobs(self, id: LineId) -> List<(Season, Text)> {
  match @design.pedigree.lines[id].recipe.origin {
    :founder(_) => []
    :cross(mother, father) => [@harvest_job("Cross", [mother, father], id)]
    :selfed(parent) => [@harvest_job("Self", [parent], id)]
    :doubled(donor) =>
      @plan.work[id].sowings.keys().map(arrival => @culture_job(donor, id, arrival))
  }
}

fn Report.harvest_job(self, verb: Str, parents: [LineId], id: LineId) -> (Season, Text) {
  season = @plan.slots[id].harvest_season()
  sides = parents.map(parent => @parent_text(parent, id, season))
  (season, "{verb} {sides.join(" x ")}. Harvest {@amount_of(id, @plan.work[id].seeds)}.")
}

fn Report.culture_job(self, donor: LineId, id: LineId, arrival: Season) -> (Season, Text) {
  season = arrival - @design.conditions.seasons_in_culture
  batch = @amount_of(id, @plan.work[id].sowings[arrival].seeds)
  (season, "Culture {@parent_text(donor, id, season)}. Order {batch} for season {arrival}.")
}

fn Report.parent_text(self, parent: LineId, offspring: LineId, season: Season) -> Text {
  needed = @plan.work[offspring].parents[(parent, season)]
  var plants = counted(needed.plants, "plant")
  if needed.gives_one_each and needed.plants > 1 {
    plants.add(", one {@propagule(offspring).name} from each")
  }

  "{@label(parent)} ({plants})"
}

// Returns a phrase such as "6 seeds of BC1" or "1 plantlet of DH".
fn Report.amount_of(self, id: LineId, count: Int) -> Text {
  "{counted(count, @propagule(id).name)} of {@label(id)}"
}

fn Report.propagule(self, id: LineId) -> Propagule { Propagule.of_line(id, @design.pedigree) }

fn counted(count: Int, noun: Str) -> Text {
  if count == 1 { "1 {noun}" } else { "{count.with_commas()} {noun}s" }
}
