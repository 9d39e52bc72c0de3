// Writes a plan as a table of its lines, and a work list for each season.
import unicode
import ./design { Design }
import ./pedigree { LineId, Season }
import ./plan { Plan, Sowing, Use }

type Report { design: read Design, plan: read Plan, labels: Map<LineId, Text> }

pub fn write(design: Design, plan: Plan) -> Text {
  report = Report { design, plan, labels: label_lines(design, plan) }
  "{report.summary()}\n{report.line_table()}{report.work_lists()}"
}

// Returns a label for each line that's sown, with parents before their offspring. A line goes by
// its first name, or else is numbered after the statement that made it. No name has a colon.
fn label_lines(design: Design, plan: Plan) -> Map<LineId, Text> {
  var first_names = Map<LineId, Text>()
  for name, id in design.names {
    if not first_names.has(id) { first_names[id] = name }
  }

  var labels = Map<LineId, Text>(), numbers = Map<Text, Int>()
  for id, work in plan.work {
    if work.sowings.is_empty() { continue }
    if first_names.get(id) is some(name) {
      labels[id] = name
    } else {
      statement = design.first_made_by[id].text
      numbers.increment(statement)
      labels[id] = "{statement}:{numbers[statement]}"
    }
  }

  labels
}

fn Report.summary(self) -> Text {
  conditions = @design.conditions
  confidence = "at least {conditions.confidence.digits}% confidence"
  risky = counted(@plan.risky_sowings, "sowing")
  promise = match conditions.scope {
    _ if @plan.risky_sowings == 0 => "No sowing is left to chance."
    :whole_plan => "The whole plan succeeds with {confidence}, over {risky} left to chance."
    :per_sowing => "Each sowing by itself succeeds with {confidence}, with {risky} left to chance."
  }

  crossed = counted(conditions.seeds_per_crossed_plant, "seed")
  selfed = conditions.seeds_per_selfed_plant.with_commas()
  """
    {promise}
    It assumes {conditions.germination.digits}% germination, {crossed} per crossed plant and {selfed} per selfed plant.

    """
}

fn Report.line_table(self) -> Text {
  var other_names = Map<LineId, Text>()
  for name, id in @design.names {
    if @labels.get(id) is some(label) and label != name {
      other_names.get_or_insert(id, "").add(" = {name}")
    }
  }

  var rows: List<List<Text>> = [["Line", "Seeds", "From", "Genes of the plants kept"]]
  for id, label in @labels {
    names = label + (other_names.get(id) else "")
    rows.push([names, @plan.work[id].seeds.with_commas(), @source(id), @genes(id)])
  }

  unicode.format_table(rows, [:left, :right])
}

fn Report.source(self, id: LineId) -> Text {
  match @design.pedigree.lines[id].recipe.origin {
    :founder(founder) => if founder.name == @labels[id] {
      "stock"
    } else {
      "stock of {founder.name}"
    }
    :cross(mother, father) => "{@labels[mother]} x {@labels[father]}"
    :selfed(parent) => "{@labels[parent]} selfed"
  }
}

// Leaves out the genes that no plant has.
fn Report.genes(self, id: LineId) -> Text {
  var present = List<Text>()
  for gene, name in @design.genes {
    ratio = @design.pedigree.ratio(id, gene)
    if not ratio.share(:carrier).is_zero() { present.push("{name} {ratio}") }
  }

  if present.is_empty() { "none" } else { present.join("; ") }
}

// A season's jobs are in the order that they're done.
fn Report.work_lists(self) -> Text {
  var jobs = Map<Season, List<Text>>()
  for id, _ in @labels {
    for season, sowing in @plan.work[id].sowings {
      jobs.get_or_insert(season, []).push(@sowing_job(id, sowing))
    }
  }

  for id, _ in @labels {
    job = @pollination_job(id) else continue
    jobs[@plan.slots[id].ready - 1].push(job)
  }

  for want in @design.wants {
    jobs[@plan.slots[want.line].ready].push(
      "Done: {counted(want.plants, "plant")} of {@labels[want.line]}."
    )
  }

  var text = ""
  for season in jobs.keys().sorted() {
    text.add("\nSeason {season}\n")
    for job in jobs[season] { text.add("  {job}\n") }
  }

  text
}

fn Report.sowing_job(self, id: LineId, sowing: Sowing) -> Text {
  line = @design.pedigree.lines[id]
  var job = "Sow {counted(sowing.seeds, "seed")} of {@labels[id]}."
  var traits = List<Text>()
  for gene, requirement in line.recipe.selection {
    if requirement.written_for(@design.genes[gene]) is some(written) { traits.push(written) }
  }

  if not traits.is_empty() {
    qualifying = line.generation.qualifying
    share: Text = if qualifying.is_one() { "all" } else { "{qualifying}" }
    job.add(" Select {traits.join(", ")} ({share} qualify).")
  }

  kept = counted(sowing.keep, "plant")
  if sowing.uses.size > 1 {
    job.add(" Keep {kept}: {sowing.uses.map(use => @use_text(use)).join(", ")}.")
  } else if sowing.keep < sowing.seeds {
    job.add(" Keep {kept}.")
  }

  job
}

fn Report.use_text(self, use: Use) -> Text {
  match use.purpose {
    :wanted(_) => "{use.plants.with_commas()} wanted"
    :parent_of(offspring) => "{use.plants.with_commas()} for {@labels[offspring]}"
  }
}

// Returns none for a founder.
fn Report.pollination_job(self, id: LineId) -> Text? {
  harvest = "Harvest {counted(@plan.work[id].seeds, "seed")} of {@labels[id]}."
  match @design.pedigree.lines[id].recipe.origin {
    :founder(_) => none
    :cross(mother, father) =>
      "Cross {@parent_text(mother, id)} x {@parent_text(father, id)}. {harvest}"
    :selfed(parent) => "Self {@parent_text(parent, id)}. {harvest}"
  }
}

fn Report.parent_text(self, parent: LineId, offspring: LineId) -> Text {
  needed = @plan.work[offspring].parents[parent]
  note = if needed.is_mixed and needed.plants > 1 { ", one seed from each" } else { "" }
  "{@labels[parent]} ({counted(needed.plants, "plant")}{note})"
}

fn counted(count: Int, noun: Str) -> Text {
  if count == 1 { "1 {noun}" } else { "{count.with_commas()} {noun}s" }
}
