test "comments, outer blank lines, a byte-order mark and CR LF are accepted" {
  expect parse("\u{feff}# volts\r\n\r\n 1.5\r\n# note\r\n-2e3\r\n\r\n", Layout {}) == [1.5, -2000.0]
}

test "a column is chosen, after a header" {
  gap = each(",", ", ", ";", "\t", "   ")
  text = "time{gap}volts\n0{gap}7\n1{gap}8"
  expect parse(text, Layout { column: 2, skip: 1 }) == [7.0, 8.0]
}

test "a damaged sample is refused with its line" {
  text = "1\n{each("nan", "inf", "1e999", "volts", "1.2.3")}\n3"
  expect parse(text, Layout {}) fails BadLine { number: 2, problem: :not_a_number }
}

test "a missing sample is refused" {
  second = Layout { column: 2 }
  expect parse("1\n\n\n2", Layout {}) fails BadLine { number: 2, problem: :gap }
  expect parse("0,1,5\n1,,5", second) fails BadLine { number: 2, problem: :not_a_number }
  expect parse("0 1 5\n1 5", second) fails BadLine { number: 2, problem: :ragged }
}

test "a spreadsheet's mark for a missing value isn't taken for a comment" {
  marker = each(
    "#N/A",
    "#DIV/0!",
    "#VALUE!",
    "#REF!",
    "#NAME?",
    "#NUM!",
    "#NULL!",
    "#ERROR!",
    "#SPILL!",
    "#CALC!",
  )
  expect parse("1\n{marker}\n3", Layout {}) fails BadLine { number: 2, problem: :not_a_number }
  expect parse("0,1\n{marker},2\n2,3", Layout { column: 2 }) == [1.0, 2.0, 3.0]
}

test "nor is one in another language, or a cell that was too narrow for its number" {
  marker = each("#NV", "#WERT!", "#¡VALOR!", "#Н/Д", "#BUSY!", "#n/a", "#####")
  expect parse("1\n{marker}\n3", Layout {}) fails BadLine { number: 2, problem: :hash_mark }
}

test "before and after the samples, a comment needs no space" {
  expect parse("#volts\n1\n#\n2\n#end", Layout {}) == [1.0, 2.0]
}

test "a column is never guessed" {
  expect parse("0 1", Layout {}) fails BadLine { number: 1, problem: :several_columns }
  expect parse("0 1", Layout { column: 3 }) fails BadLine { number: 1, problem: :no_such_column }
  expect parse("0,1;2,5", Layout { column: 2 }) fails BadLine { number: 1, problem: :not_a_number }
}

test "a separator inside quotes doesn't make another column pass for the signal" {
  row = each(`"Jan 7, 2027",1.5,2.5`, `"2027-01-07 12:00:00" 1.5 2.5`)
  expect parse(row, Layout { column: 3 }) fails BadLine { number: 1, problem: :open_quote }
}

test "half of a number with a decimal comma isn't a sample, even if spaces part the columns" {
  expect parse("0 1,25", Layout { column: 2 }) fails BadLine { number: 1, problem: :decimal_comma }
}

test "a date or a note with spaces in it can stand beside a comma" {
  label = each("2027-01-07 12:00:00", "7 Jan 2027", "run 2", " 5 ")
  expect parse("{label},25", Layout { column: 2 }) == [25.0]
}

test "finite samples read back exactly" (written: List<F64>) {
  finite = written.filter(sample => sample.is_finite())
  expect parse(finite.map(sample => "{sample}").join("\n"), Layout {}) == finite
}

test "whatever stands in a sample's place, no later sample moves" (drawn: Text) {
  written = each("", "#", "\t#") + drawn.replace("\n", "")
  is_plainly_a_comment = written.trim() == "#" or written.trim().starts_with("# ")
  (before, after, column) = each(("1", "3", 1), ("0,1", "2,3", 2))
  samples = parse("{before}\n{written}\n{after}", Layout { column }) catch BadLine(line) {
    expect line.number == 2 and not is_plainly_a_comment
    return
  }

  expect samples.size == if is_plainly_a_comment { 2 } else { 3 }
}

type Piece = word | number | quote | semicolon | tab | comma | space

table spelling(piece: Piece) -> Str {
  :word      => "a"
  :number    => "7"
  :quote     => `""`
  :semicolon => ";"
  :tab       => "\t"
  :comma     => ","
  :space     => " "
}

test "whatever a quoted cell holds, no other cell is read as the signal" (drawn: List<Piece>) {
  pieces = drawn.first_items(5)
  gap = each(";", "\t", ",", ", ", " ")
  var cells: List<Text> = ["1.5", "2.5", "3.5"]
  place = each(0..=3)
  cells.insert(place, "\"{pieces.map(piece => spelling(piece)).join("")}\"")
  column = each(1..=4)
  samples = parse(cells.join(gap), Layout { column }) catch BadLine(_) {
    is_harmless = pieces.all(piece => piece is :word | :number | :quote)
    expect column == place + 1 or not is_harmless
    return
  }

  expect samples.map(sample => "{sample}") == [cells[column - 1]]
}

data Written { whole: i8, fraction: u8? }

fn Written.spelled(self, point: Str) -> Text {
  if @fraction is some(digits) { "{@whole}{point}{digits}" } else { "{@whole}" }
}

test "a row of numbers is read rightly or refused, whichever decimal mark it has" (
  pair: [Written; 2],
  more: List<Written>,
) {
  row = [pair[0], pair[1]] + more.first_items(2)
  point = each(".", ",")
  line = row.map(number => number.spelled(point)).join(each(";", "\t", " ", "   "))
  column = each(1..=row.size)
  samples = parse(line, Layout { column }) catch BadLine(_) {
    expect line.has(',')
    return
  }

  expect samples == [row[column - 1].spelled(".").to_float() else panic("it's a number")]
}

type Line = sample(i8) | comment | hash_mark | blank | damaged

fn text_of(line: Line) -> Text {
  match line {
    :sample(value) => "{value}"
    :comment => "# note"
    :hash_mark => "#note"
    :blank => " "
    :damaged => "?"
  }
}

test "every sample is read in order, unless one is damaged or missing" (drawn: List<Line>) {
  lines = drawn.first_items(6)
  skip = each(0..=2)
  text = lines.map(line => text_of(line)).join("\n")

  var body = lines[min(skip, lines.size)..].filter(line => line is not :comment)
  while body.first() is some(:blank | :hash_mark) { body.remove(0) }
  while body.last() is some(:blank | :hash_mark) { _ = body.pop() }

  written = body.filter_map(line => if line is :sample(value) { F64(value) } else { none })
  if written.size == body.size {
    expect parse(text, Layout { skip }) == written
  } else {
    expect parse(text, Layout { skip }) fails BadLine { .. }
  }
}
