// Reads samples from text, one to a line. Nothing doubtful is passed over, because a lost sample
// would shift the time of every later one.

pub data Layout {
  column: Int? = none,  // This counts from 1. Without it, there has to be just one column.
  skip: Int = 0,        // This many lines at the top aren't read.
}

pub data BadLine { number: Int, problem: Problem }

pub table Problem | message: Str {
  not_a_number    | "expected a finite number (if this is a header, use --skip)"
  gap             | "a blank line between samples may be a missing sample"
  several_columns | "there are several columns, so choose one with --column"
  no_such_column  | "there are fewer columns than --column asks for"
  ragged          | "the number of columns differs from the first sample's"
}

pub fn parse(text: [u8], layout: Layout) -> List<F64> {
  var samples = List<F64>(), number = 0, width: Int? = none, first_blank: Int? = none
  for line in (text.strip_prefix("\u{feff}") else text).split('\n') {
    number += 1
    if number <= layout.skip or is_comment(line.trim()) { continue }
    if line.trim().is_empty() {
      if first_blank is none and not samples.is_empty() { first_blank = number }
      continue
    }

    if first_blank is some(blank) { fail BadLine { number: blank, problem: :gap } }
    cells = split_cells(line)
    if width is some(expected) and cells.size != expected {
      fail BadLine { number, problem: :ragged }
    }

    width = cells.size
    sample = read_cell(cells, layout.column) catch problem { fail BadLine { number, problem } }
    samples.push(sample)
  }

  samples
}

// A spreadsheet writes one of these in place of a value that's missing or couldn't be worked out.
const spreadsheet_errors: List<Text> = [
  "#N/A", "#DIV/0!", "#VALUE!", "#REF!", "#NAME?", "#NUM!", "#NULL!", "#ERROR!", "#SPILL!",
  "#CALC!",
]

fn is_comment(line: [u8]) -> Bool {
  line.starts_with("#") and not spreadsheet_errors.any(marker => line.starts_with(marker))
}

// Commas are tried last, so that a decimal comma between semicolons or tabs is refused and not
// read as two numbers.
fn split_cells(line: [u8]) -> List<[u8]> {
  for separator in ";\t,".bytes {
    if line.has(separator) { return line.split(separator).list() }
  }

  line.words().list()
}

fn read_cell(cells: [[u8]], column: Int?) -> F64 {
  if column is none and cells.size > 1 { fail Problem.several_columns }
  cell = cells.get((column else 1) - 1) else fail Problem.no_such_column
  cell.trim().to_float() else fail Problem.not_a_number
}
