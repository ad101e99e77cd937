// Reads interviews that were typed or copied from a spreadsheet. Each line has a name, a budget and
// then the needs, which may be ticks under a row of headings. pasted_rows.stet finds the cells.
import unicode
import ./dividing { divided }
import ./money { Money, Price }
import ./names { Name, look, read_name, tidied }
import ./pasted_rows { BadLine, Row, Rows }
import ./study { Feature, Interview }

type Mark = tick | cross

const first_headings: List<Text> = ["name", "prospect", "customer", "company", "who"]
const ticks: List<Text> = ["yes", "y", "x", "true", "✓", "✔", "✅", "1"]
const crosses: List<Text> = ["no", "n", "false", "✗", "❌", "-", "–", "—", "0", "none", "n/a"]

// One bad line refuses them all, since a prospect who's quietly left out would skew every figure.
pub fn read_interviews(text: Str, features: [Feature] = []) -> List<Interview> fails BadLine {
  var rows = Rows(text), interviews = List<Interview>(), headings = List<Text>()

  // A cell that looks like a feature's name or a heading isn't divided. This only says where a need
  // ends, and `Study.feature_named` says later which feature it is.
  var whole_names = Set.of(features.map(feature => look(feature.name)))
  while rows.next() is some(row) {
    if interviews.is_empty() and is_heading(row) {
      headings = headings_of(row)
      for heading in headings { whole_names.add(look(heading)) }
    } else {
      interviews.push(read_interview(row, headings, whole_names))
    }
  }

  interviews
}

fn is_heading(row: Row) -> Bool {
  first_headings.has(unicode.lower(row.name))
    and read_price(row.budget) is none
    and row.rest.all(cell => read_price(cell) is none)
}

// The headings after the budget's. That one may run past a comma, as "Budget in 1,000s" does.
fn headings_of(row: Row) -> List<Text> {
  if row.seam == :in_number { row.rest[1..] } else { row.rest }
}

fn read_interview(row: Row, headings: [Text], whole_names: Set<Text>) -> Interview fails BadLine {
  line = row.line
  name = read_name(row.name) else fail BadLine { line, problem: "has no name" }
  budget = read_price(row.budget)
    else fail BadLine { line, problem: "needs an amount after the name, such as 49 or $49.50" }
  var needs = List<Name>()
  for column, cell in row.rest {
    needs.append(read_cell(cell, headings.get(column) else "", whole_names, line))
  }

  if may_have_cut_budget(row) {
    fail BadLine {
      line,
      problem: "has a digit straight after a comma. Write the amount without a comma, or put a space before the need",
    }
  }

  Interview { name, budget, needs }
}

// "Ada, $1,200 a month" mustn't give a budget of $1 and a need of "200 a month". A grid's 1 or 0
// isn't taken for more of the amount.
fn may_have_cut_budget(row: Row) -> Bool { row.seam != :clean and read_mark(row.rest[0]) is none }

fn read_cell(cell: Str, heading: Str, whole_names: Set<Text>, line: Int) -> List<Name>
    fails BadLine {
  if read_mark(cell) is some(mark) {
    feature = read_name(heading) else fail BadLine {
      line,
      problem: "has \"{cell}\" with no heading above it. Start with a row such as Name, Budget, SSO",
    }

    return if mark == :tick { [feature] } else { [] }
  }

  if is_only_symbols(cell) {
    fail BadLine {
      line,
      problem: "has \"{cell}\", which has no letter or digit. Write Yes, No or a need there",
    }
  }

  whole = read_name(cell) else return []
  if whole_names.has(look(whole)) { return [whole] }
  needs = divided(cell, :cell).filter_map(part => read_name(part))
  if needs.any(need => is_number(need)) {
    fail BadLine { line, problem: "has a number for a need. Write the amount without a comma" }
  }

  needs
}

// A number alone is no need, in any column. It may be an amount that's out of place, as under the
// headings Name, Seats and Budget.
fn is_number(need: Str) -> Bool {
  digits = if need.has(',') { (need.strip_prefix("$") else need).replace(",", "") } else { need }
  Money.read(digits) is not none
}

fn read_mark(cell: Str) -> Mark? {
  // These two can't be seen, and only say whether to draw a mark such as ✔ in color.
  word = unicode.lower(tidied(cell.replace("\u{fe0e}", "").replace("\u{fe0f}", "")))
  if ticks.has(word) { :tick } else if crosses.has(word) { :cross } else { none }
}

fn is_only_symbols(cell: Str) -> Bool {
  for char in cell.chars {
    if unicode.is_letter(char) or unicode.is_digit(char) { return false }
  }

  not tidied(cell).is_empty()
}

// A comma may only mark thousands, and a point only cents. So 49,50 isn't taken for 4,950, nor
// 1.200 for 1.20.
fn read_price(cell: Str) -> Price? {
  amount = cell.strip_prefix("$") else cell
  (whole, cents) = amount.cut('.')
  if cents is some(digits) and (digits.size > 2 or digits.has(',')) { return none }
  if whole.has(',') and whole.replace(",", "").to_int()?.with_commas() != whole { return none }
  Price.of(try Money.read(amount.replace(",", "")))
}
