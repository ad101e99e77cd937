// Reads interviews that were typed or copied from a spreadsheet. Each line has a name, a budget and
// then the needs, which may be ticks under a row of headings.
import csv
import unicode
import ./money { Money, Price }
import ./names { Name, read_name, tidied }
import ./study { Interview }

pub data BadLine { line: Int, problem: Text }

type Mark = tick | cross

const first_headings: List<Text> = ["name", "prospect", "customer", "company", "who"]
const ticks: List<Text> = ["yes", "y", "x", "true", "✓", "✔", "✅", "1"]
const crosses: List<Text> = ["no", "n", "false", "✗", "❌", "-", "–", "—", "0", "none", "n/a"]

const digit_after_comma = "has a digit straight after a comma. Write the amount without a comma, or put a space before the need"

// One bad line refuses them all, since a prospect who's quietly left out would skew every figure.
pub fn read_interviews(text: Str) -> List<Interview> fails BadLine {
  has_tabs = text.has('\t')
  var reader = csv.reader(text, if has_tabs { '\t' } else { ',' })
  var interviews = List<Interview>(), headings = List<Text>()
  while next_row(edit reader) {
    cells = reader.row.map(cell => Text(unicode.trim(cell)))
    if cells.all(cell => cell.is_empty()) { continue }
    if interviews.is_empty() and is_heading(cells) {
      headings = cells
      continue
    }

    interviews.push(read_interview(cells, headings, reader.line))

    // In "Ada, $1,200 a month" the budget would otherwise be $1, with a need of "200 a month".
    if not has_tabs and reader.row.get(2) is some(next) and could_continue_amount(next) {
      fail BadLine { line: reader.line, problem: digit_after_comma }
    }
  }

  interviews
}

fn could_continue_amount(cell: Str) -> Bool {
  cell.bytes.first() is some('0'..='9') and read_mark(cell) is none
}

fn next_row(edit reader: csv.Reader) -> Bool fails BadLine {
  reader.next() catch error {
    fail BadLine { line: error.line, problem: "has a stray quotation mark" }
  }
}

fn is_heading(cells: [Text]) -> Bool {
  first_headings.has(unicode.lower(cells[0]))
    and not cells.any(cell => read_price(cell) is not none)
}

fn read_interview(cells: [Text], headings: [Text], line: Int) -> Interview fails BadLine {
  name = read_name(cells[0]) else fail BadLine { line, problem: "has no name" }
  budget = read_price(cells.get(1) else "")
    else fail BadLine { line, problem: "needs an amount after the name, such as 49 or $49.50" }
  var needs = List<Name>()
  for column in 2..cells.size {
    needs.append(read_cell(cells[column], headings.get(column) else "", line))
  }

  // In "Ada, 1,200, SSO" the budget would otherwise be $1.
  if needs.any(need => Money.read(need) is not none) {
    fail BadLine { line, problem: "has a number for a need. Write the amount without a comma" }
  }

  Interview { name, budget, needs }
}

fn read_cell(cell: Str, heading: Str, line: Int) -> List<Name> fails BadLine {
  if read_mark(cell) is some(mark) {
    feature = read_name(heading) else fail BadLine {
      line,
      problem: "has \"{cell}\" with no heading above it. Start with a row such as Name, Budget, SSO",
    }

    return if mark == :tick { [feature] } else { [] }
  }

  if is_only_symbols(cell) {
    fail BadLine {
      line,
      problem: "has \"{cell}\", which has no letter or digit. Write Yes, No or a need there",
    }
  }

  read_needs(cell)
}

fn read_mark(cell: Str) -> Mark? {
  // These two can't be seen, and only say whether to draw a mark such as ✔ in color.
  word = unicode.lower(tidied(cell.replace("\u{fe0e}", "").replace("\u{fe0f}", "")))
  if ticks.has(word) { :tick } else if crosses.has(word) { :cross } else { none }
}

fn is_only_symbols(cell: Str) -> Bool {
  for char in cell.chars {
    if unicode.is_letter(char) or unicode.is_digit(char) { return false }
  }

  not tidied(cell).is_empty()
}

fn read_needs(cell: Str) -> List<Name> {
  cell.replace(";", ",").replace("\n", ",").split(',').list().filter_map(part => read_name(part))
}

// A comma may only mark thousands, and a point only cents. So 49,50 isn't taken for 4,950, nor
// 1.200 for 1.20.
fn read_price(cell: Str) -> Price? {
  amount = cell.strip_prefix("$") else cell
  (whole, cents) = amount.cut('.')
  if cents is some(digits) and (digits.size > 2 or digits.has(',')) { return none }
  if whole.has(',') and whole.replace(",", "").to_int()?.with_commas() != whole { return none }
  Price.of(try Money.read(amount.replace(",", "")))
}
