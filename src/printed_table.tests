// Reads a plan's table of lines back from its text, as a breeder would.

// `genes` has an entry for each gene that's listed, such as "1/2 absent, 1/2 het".
pub data Row { label: Text, seeds: Int, parents: List<Text>, genes: Map<Text, Text> }

pub fn read_table(plan: Str) -> List<Row> {
  table_text = plan.split_text("\n\n").get(1) else panic("the table follows the summary")
  table_text.lines()[1..].map(line => read_row(line))
}

fn read_row(line: Str) -> Row {
  cells = line.split_text("  ").map(cell => copy cell.trim()).filter(cell => not cell.is_empty())
  [names, seeds, source, entries] = cells else panic("a row has four cells")
  var genes = Map<Text, Text>()
  for entry in entries.split_text("; ") {
    if entry.cut(' ') is (gene, some(chances)) { genes[gene] = chances }
  }

  Row {
    label: names.cut(' ').0,
    seeds: seeds.replace(",", "").to_int() else panic("the seeds are a number"),
    parents: match source.words().list() {
      [mother, "x", father] => [mother, father]
      [parent, "selfed" | "doubled"] => [parent]
      else => []
    },
    genes,
  }
}

// Returns the chances of 0, 1 and 2 copies, or none if the row gives only the frequency.
pub fn Row.chances(self, gene: Str) -> List<F64>? {
  entry = @genes.get(gene) else return [1.0, 0.0, 0.0]
  if entry.starts_with("frequency") { return none }
  ["absent", "het", "fixed"].map(genotype => {
    if entry == genotype { return 1.0 }
    part = entry.split_text(", ").first_where(each => each.ends_with(genotype)) else return 0.0
    value_of(part.cut(' ').0)
  })
}

// Returns the chance that one of a plant's two copies, picked at random, is the gene.
pub fn Row.frequency(self, gene: Str) -> F64 {
  if @chances(gene) is some([_, het, fixed]) { return het / 2.0 + fixed }
  value_of(@genes[gene].words().get(1) else panic("a fraction follows 'frequency'"))
}

fn value_of(fraction: Str) -> F64 {
  numbers =
    fraction.split('/').map(digits => digits.to_float() else panic("{fraction} is a fraction"))
  numbers[0] / numbers[1]
}
