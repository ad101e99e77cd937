// How pasted text becomes rows of cells. What the cells mean is in pasted.stet.
import csv
import unicode
import ./dividing { is_digit_at, is_in_number }

pub data BadLine { line: Int, problem: Text }

// What parts the budget's cell from the next. A comma with a digit straight after it may have cut
// one cell in two.
pub type Seam =
  | clean
  | before_digit  // As in "49,50" or "50,2FA".
  | in_number     // As in "1,200".

// The cells are trimmed, and one that's missing is empty.
pub data Row { line: Int, name: Text, budget: Text, seam: Seam, rest: List<Text> }

// Text that has a tab came from a spreadsheet, and other text is divided by commas. `commas` says,
// for each of those that's still to be read, whether it's in a number.
type Layout = tabs | commas(Deque<Bool>)

pub type Rows { reader: csv.Reader, layout: Layout }

pub fn Rows.new(text: Str) -> Rows {
  if text.has('\t') {
    return Rows { reader: csv.reader(text, '\t'), layout: :tabs }
  }

  // This goes by the text and not the cells, which no longer show that a quotation mark stood
  // between a comma and a digit.
  var commas = Deque<Bool>()
  for at, byte in text.bytes {
    if byte == ',' { commas.push_back(is_in_number(text, at)) }
  }

  Rows { reader: csv.reader(text, ','), layout: :commas(commas) }
}

// The next row that isn't blank.
pub fn Rows.next(edit self) -> Row? fails BadLine {
  while advance(edit @reader) {
    row = match edit @layout {
      :tabs => row_of(@reader.line, @reader.row, :clean)
      :commas(commas) => row_between_commas(@reader.line, @reader.row, edit commas)
    }

    if not row.is_blank() { return row }
  }

  none
}

fn advance(edit reader: csv.Reader) -> Bool fails BadLine {
  reader.next() catch error {
    fail BadLine { line: error.line, problem: "has a stray quotation mark" }
  }
}

// The csv reader cuts at every comma outside quotes, so this mends a need such as "1,000 users". A
// name and a budget always end at their comma.
fn row_between_commas(line: Int, pieces: [Text], edit commas: Deque<Bool>) -> Row {
  var cells = List<Text>(), seam = Seam.clean
  for at, piece in pieces {
    continues_number = at > 0 and commas.pop_front() == true
    if at == 2 and is_digit_at(piece, 0) {
      seam = if continues_number { :in_number } else { :before_digit }
    }

    if at > 2 and continues_number {
      cells[cells.size - 1].add(",{piece}")
    } else {
      cells.push(piece)
    }

    // Any commas in the piece itself were in quotes.
    for _ in 0..piece.bytes.count(byte => byte == ',') { _ = commas.pop_front() }
  }

  row_of(line, cells, seam)
}

fn row_of(line: Int, cells: [Text], seam: Seam) -> Row {
  Row {
    line,
    name: unicode.trim(cells[0]),
    budget: unicode.trim(cells.get(1) else ""),
    seam,
    rest: cells[min(2, cells.size)..].map(cell => Text(unicode.trim(cell))),
  }
}

fn Row.is_blank(self) -> Bool {
  @name.is_empty() and @budget.is_empty() and @rest.all(cell => cell.is_empty())
}
