// Splits text that was copied from a spreadsheet into lines, and each line into its cells.
import csv
import unicode

// The columns, in the order that they're pasted.
pub table Column | heading: Str {
  item           | "Item"
  needed         | "Needed"
  shop           | "Shop"
  price          | "Price"
  pack_size      | "Pack size"
  stock          | "Stock"
  unit           | "Unit"
}

pub const headings = Column.all.map(column => column.heading)

// A bare quote is usually a mark for inches.
const leniency = csv.Leniency { quotes: :allow_bare, trim_around_quotes: true }

// Why a line is refused, in words that follow "On line 3, ".
pub data Refusal { problem: Text }

// One line's cells, without the spaces around them.
pub type Cells { texts: List<Text> }

// A cell past the end of the line is blank.
pub fn Cells.at(self, column: Column) -> Str { @texts.get(Int(column)) else "" }

pub fn separator_of(text: Str) -> csv.Separator {
  if text.has('\t') { '\t' } else { csv.guess_separator(text) }
}

// Each line is read by itself, so that a quote that's left open can't swallow the next.
pub fn lines_of(text: Str) -> List<Text> {
  text.replace("\r\n", "\n").replace("\r", "\n").lines().map(line => "{line}")
}

// Returns none for a line that's blank, or has the headings.
pub fn Cells.of(line: Str, separator: csv.Separator) -> Cells? {
  var reader = csv.reader(csv.repair(line, separator, leniency: leniency), separator)
  has_row = reader.next() catch _ { fail Refusal { problem: "its quotes don't match up" } }
  if not has_row { return none }

  texts = reader.row.map(cell => "{unicode.trim(cell)}")
  if texts.all(text => text.is_empty()) or is_heading(texts) { return none }
  if separator == ',' and cut_number(reader.row) is some(number) {
    fail Refusal { problem: "“{number}” could be one number or two" }
  }

  if texts.size > headings.size { fail Refusal { problem: "it has too many columns" } }
  Cells { texts }
}

// Headings in another order aren't skipped, so that their columns can't be mistaken for these.
fn is_heading(texts: [Text]) -> Bool {
  texts.size <= headings.size and is_same_name(texts.join(","), headings[..texts.size].join(","))
}

// In "Alder, 4,50", only the first comma has a space after it, so the second may be part of a
// number.
fn cut_number(untrimmed: [Text]) -> Text? {
  for at in Int(Column.price)..untrimmed.size - 1 {
    (cell, next) = (untrimmed[at], untrimmed[at + 1])
    if cell.starts_with(" ") and not cell.is_blank() and next.bytes.first() is some('0'..='9') {
      return "{cell.trim()},{next.trim()}"
    }
  }

  none
}

pub fn is_same_name(a: Str, b: Str) -> Bool { unicode.name_key(a) == unicode.name_key(b) }
