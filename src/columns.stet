// An index's list of columns, and when one list makes another redundant.
import unicode

// Stray or invisible characters would make one column look like two.
pub type ColumnName = Text
  where 1 <= it.char_count() <= 128, "must have 1 to 128 characters",
    is_tidy(it), "can't have control or invisible characters, or a space at either end"

fn is_tidy(name: Str) -> Bool {
  unicode.trim(name) == name
    and not name.chars.any(char => char.is_unsafe_to_print() or unicode.is_default_ignorable(char))
}

pub type Columns = List<ColumnName>
  where 1 <= it.size <= 32, "must have 1 to 32 columns",
    not has_repeat(it), "can't have a column twice"

fn has_repeat(names: [ColumnName]) -> Bool {
  Set.of(names.map(name => name.lower_ascii())).size < names.size
}

// What may be proposed. Columns is a stored type, and has to go on accepting whatever was saved, so
// any stricter rule goes here.
pub type NewColumns = Columns
  where are_visible(it), "can't have invisible characters",
    are_bare(it),
    "can't have quotes, brackets, commas or a final ASC, so give each column's bare name separately"

// Unicode files these under symbols, letters or marks, but they're drawn as nothing.
const blanks = [
  '\u{2800}',   // braille pattern blank
  '\u{fffc}',   // object replacement character
  '\u{13441}',  // Egyptian hieroglyph full blank
  '\u{13442}',  // Egyptian hieroglyph half blank
  '\u{16fe4}',  // Khitan small script filler
  '\u{1d159}',  // musical symbol null notehead
]

fn is_hidden(char: Char) -> Bool { unicode.category(char) is :format or blanks.has(char) }

// Whether the names are free of the invisible characters that a ColumnName lets through.
pub fn are_visible(names: [ColumnName]) -> Bool {
  not names.any(name => name.chars.any(char => is_hidden(char)))
}

// Whether the names are free of what SQL puts around and between an index's columns. With that, one
// column could be written in several ways, and none would cover another.
pub fn are_bare(names: [ColumnName]) -> Bool { not names.any(name => has_sql_syntax(name)) }

const sql_punctuation = ascii_set("\"`[],")

fn has_sql_syntax(name: Str) -> Bool {
  name.find_in(sql_punctuation) is not none or name.lower_ascii().ends_with(" asc")
}

// The spec's words: the columns, in order, match the start of the other index. As in SQL, a name
// may be written in either case.
pub spec fn match_start_of(columns: [ColumnName], other: [ColumnName]) -> Bool {
  columns.size <= other.size
    and every at in 0..columns.size { columns[at].equals_no_case_ascii(other[at]) }
}

pub fn begins_with(whole: [ColumnName], start: [ColumnName]) -> Bool {
  claim result == match_start_of(start, whole)

  if start.size > whole.size { return false }
  for at, name in start {
    // Most matching names are spelled alike, and that's much quicker to test.
    if name != whole[at] and not name.equals_no_case_ascii(whole[at]) { return false }
  }

  true
}
