// Parses the statements that set a plan's conditions.
import ./conditions { Conditions, Scope }
import ./percentages { parse_confidence, parse_survival }
import ./quantities { Count }
import ./tokens { Reader }

// `title` is what a mistake calls the setting.
pub table Setting | title: Str                 | can_repeat: Bool {
  confidence      | "confidence"               | false
  germination     | "germination"              | false
  doubling        | "doubling"                 | false
  crossed_yield   | "yield of a crossed plant" | false
  selfed_yield    | "yield of a selfed plant"  | false
  donor_yield     | "yield of a donor plant"   | false
  culture         | "culture time"             | false
  closed_season   | "closed season"            | true
}

// Returns which setting it read, or none if the next statement isn't a setting.
pub fn parse_setting(edit reader: Reader, edit conditions: Conditions) -> Setting? {
  at = reader.position()

  // This one is tried first, since a program can have any number of them.
  if reader.eat_unless_defined("closed") {
    conditions.closed_seasons.add(parse_closed_season(edit reader))
    :closed_season
  } else if reader.eat("confidence") {
    conditions.confidence = parse_confidence(edit reader, at)
    conditions.scope = parse_scope(edit reader)
    :confidence
  } else if reader.eat("germination") {
    conditions.germination = parse_survival(edit reader, Setting.germination.title, at)
    :germination
  } else if reader.eat_unless_defined("doubling") {
    conditions.doubling = parse_survival(edit reader, Setting.doubling.title, at)
    :doubling
  } else if reader.eat("yield") {
    parse_yield(edit reader, edit conditions)
  } else if reader.eat_unless_defined("culture") {
    conditions.seasons_in_culture = parse_culture_time(edit reader)
    :culture
  } else {
    none
  }
}

fn parse_scope(edit reader: Reader) -> Scope {
  if not reader.eat_unless_defined("per") { return :whole_plan }
  reader.demand("sowing")
  :per_sowing
}

fn parse_yield(edit reader: Reader, edit conditions: Conditions) -> Setting {
  count = reader.count()
  if reader.eat_noun("plantlet") {
    for word in ["per", "donor", "plant"] { reader.demand(word) }
    conditions.plantlets_per_donor_plant = count
    return :donor_yield
  }

  if not reader.eat_noun("seed") { fail reader.expected("'seeds' or 'plantlets'") }
  reader.demand("per")
  if reader.eat("crossed") {
    reader.demand("plant")
    conditions.seeds_per_crossed_plant = count
    :crossed_yield
  } else if reader.eat("selfed") {
    reader.demand("plant")
    conditions.seeds_per_selfed_plant = count
    :selfed_yield
  } else {
    fail reader.expected("'crossed' or 'selfed'")
  }
}

fn parse_culture_time(edit reader: Reader) -> Count {
  reader.demand("takes")
  seasons = reader.count()
  reader.demand_noun("season")
  seasons
}

fn parse_closed_season(edit reader: Reader) -> Count {
  reader.demand("in")
  reader.demand("season")
  reader.count()
}
