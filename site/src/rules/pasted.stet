// Reads interviews that were typed or copied from a spreadsheet. Each line has a name, a budget and
// then the needs, which may be ticks under a row of headings.
import csv
import unicode
import ./dividing { divided, is_in_number }
import ./money { Money, Price }
import ./names { Name, look, read_name, tidied }
import ./study { Feature, Interview }

pub data BadLine { line: Int, problem: Text }

type Mark = tick | cross

const first_headings: List<Text> = ["name", "prospect", "customer", "company", "who"]
const ticks: List<Text> = ["yes", "y", "x", "true", "✓", "✔", "✅", "1"]
const crosses: List<Text> = ["no", "n", "false", "✗", "❌", "-", "–", "—", "0", "none", "n/a"]

const digit_after_comma = "has a digit straight after a comma. Write the amount without a comma, or put a space before the need"

// One bad line refuses them all, since a prospect who's quietly left out would skew every figure.
pub fn read_interviews(text: Str, features: [Feature] = []) -> List<Interview> fails BadLine {
  has_tabs = text.has('\t')
  var reader = if has_tabs {
    csv.reader(text, '\t')
  } else {
    csv.reader(with_numbers_flagged(text), ',')
  }

  var interviews = List<Interview>(), headings = List<Text>()
  var known = Set.of(features.map(feature => look(feature.name)))
  while next_row(edit reader) {
    row = if has_tabs { copy reader.row } else { rejoined(reader.row, from: 2) }
    cells = trimmed(row)
    if cells.all(cell => cell.is_empty()) { continue }
    if interviews.is_empty() and is_heading(cells) {
      // The budget's heading may have a number in it too.
      headings = if has_tabs { cells } else { trimmed(rejoined(reader.row, from: 1)) }
      for at in 2..headings.size { known.add(look(headings[at])) }
      continue
    }

    interviews.push(read_interview(cells, headings, known, reader.line))

    // In "Ada, $1,200 a month" the budget would otherwise be $1, with a need of "200 a month".
    if not has_tabs and row.get(2) is some(next) and could_continue_amount(next) {
      fail BadLine { line: reader.line, problem: digit_after_comma }
    }
  }

  interviews
}

// Puts a tab after each comma that's in a number, in text that has no tabs of its own. Only the csv
// reader knows which commas are in quotes, and the tab shows where it has cut a number in two.
fn with_numbers_flagged(text: Str) -> Text {
  var flagged = "", start = 0
  for at in 0..text.size {
    if not is_in_number(text, at) { continue }
    flagged.add("{text[start..at]},\t")
    start = at + 1
  }

  flagged + text[start..]
}

// Takes those tabs out, and mends the numbers that were cut, starting with this column.
fn rejoined(row: [Text], from: Int) -> List<Text> {
  var cells = List<Text>()
  for at, cell in row {
    plain = cell.replace("\t", "")
    if at > from and cell.starts_with("\t") {
      cells[cells.size - 1].add(",{plain}")
    } else {
      cells.push(plain)
    }
  }

  cells
}

fn trimmed(row: [Text]) -> List<Text> { row.map(cell => Text(unicode.trim(cell))) }

fn could_continue_amount(cell: Str) -> Bool {
  cell.bytes.first() is some('0'..='9') and read_mark(cell) is none
}

fn next_row(edit reader: csv.Reader) -> Bool fails BadLine {
  reader.next() catch error {
    fail BadLine { line: error.line, problem: "has a stray quotation mark" }
  }
}

fn is_heading(cells: [Text]) -> Bool {
  first_headings.has(unicode.lower(cells[0]))
    and not cells.any(cell => read_price(cell) is not none)
}

// `known` has how the names of the features and the headings look.
fn read_interview(cells: [Text], headings: [Text], known: Set<Text>, line: Int) -> Interview
    fails BadLine {
  name = read_name(cells[0]) else fail BadLine { line, problem: "has no name" }
  budget = read_price(cells.get(1) else "")
    else fail BadLine { line, problem: "needs an amount after the name, such as 49 or $49.50" }
  var needs = List<Name>()
  for column in 2..cells.size {
    needs.append(read_cell(cells[column], headings.get(column) else "", known, line))
  }

  Interview { name, budget, needs }
}

fn read_cell(cell: Str, heading: Str, known: Set<Text>, line: Int) -> List<Name> fails BadLine {
  if read_mark(cell) is some(mark) {
    feature = read_name(heading) else fail BadLine {
      line,
      problem: "has \"{cell}\" with no heading above it. Start with a row such as Name, Budget, SSO",
    }

    return if mark == :tick { [feature] } else { [] }
  }

  if is_only_symbols(cell) {
    fail BadLine {
      line,
      problem: "has \"{cell}\", which has no letter or digit. Write Yes, No or a need there",
    }
  }

  whole = read_name(cell) else return []
  if known.has(look(whole)) { return [whole] }
  needs = divided(cell, :cell).filter_map(part => read_name(part))

  // In "Ada, 1,200, SSO" the budget would otherwise be $1.
  if needs.any(need => is_number(need)) {
    fail BadLine { line, problem: "has a number for a need. Write the amount without a comma" }
  }

  needs
}

fn is_number(need: Str) -> Bool {
  digits = if need.has(',') { (need.strip_prefix("$") else need).replace(",", "") } else { need }
  Money.read(digits) is not none
}

fn read_mark(cell: Str) -> Mark? {
  // These two can't be seen, and only say whether to draw a mark such as ✔ in color.
  word = unicode.lower(tidied(cell.replace("\u{fe0e}", "").replace("\u{fe0f}", "")))
  if ticks.has(word) { :tick } else if crosses.has(word) { :cross } else { none }
}

fn is_only_symbols(cell: Str) -> Bool {
  for char in cell.chars {
    if unicode.is_letter(char) or unicode.is_digit(char) { return false }
  }

  not tidied(cell).is_empty()
}

// A comma may only mark thousands, and a point only cents. So 49,50 isn't taken for 4,950, nor
// 1.200 for 1.20.
fn read_price(cell: Str) -> Price? {
  amount = cell.strip_prefix("$") else cell
  (whole, cents) = amount.cut('.')
  if cents is some(digits) and (digits.size > 2 or digits.has(',')) { return none }
  if whole.has(',') and whole.replace(",", "").to_int()?.with_commas() != whole { return none }
  Price.of(try Money.read(amount.replace(",", "")))
}
