// The plan of a piece, and the text that customers write it in.
import ./charts { Width, Yarn, needle_count }
import ./memories { Name }

pub const max_rows = 2000

pub type RowCount = Int where 1 <= it <= max_rows

// It has to match a stored stitch, so it may be a symbol that a new chart can't use.
pub type Ground = Yarn where charts.is_symbol(it)

pub data Band {
  pattern: Name,
  rows: RowCount,
  at: Width? = none,       // The pattern's needle 1 falls on this one, or else it's centered.
  ground: Ground? = none,  // The pattern appears once on this yarn, or else it repeats.
}

// The bands are in knitting order, so the first is the bottom line of the text.
pub data Plan { width: Width, bands: List<Band> } where is_plan(width, bands)

fn is_plan(width: Width, bands: [Band]) -> Bool {
  1 <= bands.size <= max_rows
    and bands.sum(band => band.rows) <= max_rows
    and bands.all(band => if band.at is some(needle) { needle <= width } else { true })
}

pub fn Plan.of(width: Width, take bands: List<Band>) -> Plan? {
  if is_plan(width, bands) { Plan { width, bands } } else { none }
}

// `line_numbers` says where each of the plan's bands was written.
pub data WrittenPlan { plan: Plan, line_numbers: List<Int> }

pub table Mistake | message: Str {
  bad_first_line  | "a plan should start with a line like \"needles 120\""
  bad_width       | "the width has to be a number from 1 to 200"
  no_bands        | "the plan has no bands"
  bad_band        | "a band should look like \"PATTERN ROWS [at N] [on SYMBOL]\""
  bad_name        | "a pattern's name has to be 1 to 16 of A-Z, a-z, 0-9, '-', '_' and '.'"
  bad_rows        | "a band's rows have to be a number from 1 to 2,000"
  bad_needle      | "\"at\" needs a number from 1 to the piece's width"
  bad_ground      | "\"on\" needs a single visible character"
  too_many_rows   | "the piece has more than 2,000 rows"
}

pub data BadPlan { line_number: Int?, mistake: Mistake }

pub BadPlan is Shown {
  fn text(self) -> Text {
    number = @line_number else return @mistake.message
    "line {number}: {@mistake.message}"
  }
}

fn parse_count(word: Str, limit: Int) -> Int? {
  number = try word.parse_digits(10)
  if 1 <= number <= limit { number } else { none }
}

fn parse_width(line: Str) -> Width {
  ["needles", count] = line.words().list() else fail Mistake.bad_first_line
  parse_count(count, needle_count) else fail Mistake.bad_width
}

fn parse_needle(word: Str, width: Width) -> Width {
  parse_count(word, width) else fail Mistake.bad_needle
}

fn parse_ground(word: Str) -> Ground {
  [symbol] = word.char_list() else fail Mistake.bad_ground
  Ground.of(symbol) else fail Mistake.bad_ground
}

fn parse_band(line: Str, width: Width) -> Band {
  words = line.words().list()
  [name, count, ..] = words else fail Mistake.bad_band
  pattern = Name.of(name) else fail Mistake.bad_name
  rows = parse_count(count, max_rows) else fail Mistake.bad_rows
  match words[2..] {
    [] => Band { pattern, rows }
    ["at", needle] => Band { pattern, rows, at: parse_needle(needle, width) }
    ["on", symbol] => Band { pattern, rows, ground: parse_ground(symbol) }
    ["at", needle, "on", symbol] => Band {
      pattern,
      rows,
      at: parse_needle(needle, width),
      ground: parse_ground(symbol),
    }
    else => fail Mistake.bad_band
  }
}

pub fn parse(text: Str) -> WrittenPlan {
  lines = text.lines()
  first = lines.find_where(line => not line.is_blank())
    else fail BadPlan { line_number: none, mistake: :bad_first_line }
  width = parse_width(lines[first]) catch mistake {
    fail BadPlan { line_number: first + 1, mistake }
  }

  var bands = List<Band>(), line_numbers = List<Int>(), rows = 0
  for index, line in lines {
    if index == first or line.is_blank() { continue }
    line_number = index + 1
    band = parse_band(line, width) catch mistake { fail BadPlan { line_number, mistake } }
    rows += band.rows
    if rows > max_rows { fail BadPlan { line_number, mistake: :too_many_rows } }
    bands.push(band)
    line_numbers.push(line_number)
  }

  if bands.is_empty() { fail BadPlan { line_number: none, mistake: :no_bands } }
  WrittenPlan {
    plan: Plan { width, bands: bands.reversed() },
    line_numbers: line_numbers.reversed(),
  }
}
