// Reads samples from text, one to a line. Nothing doubtful is passed over, because a lost sample
// would shift the time of every later one.

pub data Layout {
  column: Int? = none,  // This counts from 1. Without it, there has to be just one column.
  skip: Int = 0,        // This many lines at the top aren't read.
}

pub data BadLine { number: Int, problem: Problem }

pub table Problem | message: Str {
  not_a_number    | "expected a finite number (if this is a header, use --skip)"
  gap             | "a blank line between samples may be a missing sample"
  hash_mark       | "this may be a missing sample (if it's a comment, put a space after the #)"
  several_columns | "there are several columns, so choose one with --column (or use decimal points)"
  decimal_comma   | "both spaces and commas part the numbers, and a decimal comma isn't read"
  no_such_column  | "there are fewer columns than --column asks for"
  open_quote      | "a quoted cell holds a separator or isn't closed, so columns can't be counted"
  ragged          | "the number of columns differs from the first sample's"
}

pub fn parse(text: [u8], layout: Layout) -> List<F64> {
  var samples = List<F64>(), number = 0, width: Int? = none, first_doubt: BadLine? = none
  for line in (text.strip_prefix("\u{feff}") else text).split('\n') {
    number += 1
    if number <= layout.skip or is_comment(line.trim()) { continue }
    if doubt_about(line.trim()) is some(problem) {
      if first_doubt is none and not samples.is_empty() {
        first_doubt = BadLine { number, problem }
      }

      continue
    }

    if first_doubt is some(doubt) { fail doubt }
    cells = split_cells(line) catch problem { fail BadLine { number, problem } }
    if width is some(expected) and cells.size != expected {
      fail BadLine { number, problem: :ragged }
    }

    width = cells.size
    sample = read_cell(cells, layout.column) catch problem { fail BadLine { number, problem } }
    samples.push(sample)
  }

  samples
}

// A spreadsheet writes one of these in place of a value that's missing or couldn't be worked out.
const spreadsheet_errors: List<Text> = [
  "#N/A", "#DIV/0!", "#VALUE!", "#REF!", "#NAME?", "#NUM!", "#NULL!", "#ERROR!", "#SPILL!",
  "#CALC!",
]

fn is_comment(line: [u8]) -> Bool { line == "#" or line.starts_with("# ") }

// These lines are harmless before and after the samples, but between them they may stand for one.
// No list could hold every spreadsheet's error values, in every language.
fn doubt_about(line: [u8]) -> Problem? {
  if line.is_empty() { return :gap }
  is_known_error = spreadsheet_errors.any(marker => line.starts_with(marker))
  if line.starts_with("#") and not is_known_error { :hash_mark } else { none }
}

// A decimal comma has to be refused, and not read as two numbers. So commas are tried after
// semicolons and tabs, and aren't trusted if spaces also stand between numbers.
fn split_cells(line: [u8]) -> List<[u8]> {
  for separator in ";\t".bytes {
    if line.has(separator) { return line.split(separator).list() }
  }

  if not line.has(',') { return line.words().list() }
  cells = line.split(',').list()
  if cells.any(cell => is_several_numbers(cell)) { fail Problem.decimal_comma }
  cells
}

fn is_several_numbers(cell: [u8]) -> Bool {
  cell.words().count() > 1 and cell.words().all(word => word.to_float() is not none)
}

fn read_cell(cells: [[u8]], column: Int?) -> F64 {
  if column is none and cells.size > 1 { fail Problem.several_columns }
  place = (column else 1) - 1
  cell = cells.get(place) else fail Problem.no_such_column
  if cells[..place].any(earlier => has_lone_quote(earlier)) { fail Problem.open_quote }
  cell.trim().to_float() else fail Problem.not_a_number
}

fn has_lone_quote(cell: [u8]) -> Bool { cell.count(byte => byte == '"') % 2 == 1 }
