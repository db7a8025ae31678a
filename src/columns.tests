import json
import ./proposals { NewIndex }

// ## Comparing columns

test "surname and city begins with surname, and with itself" {
  expect begins_with(["surname", "city"], ["surname"])
  expect begins_with(["surname", "city"], ["surname", "city"])
  expect begins_with(["surname", "CITY"], ["Surname", "city"])
}

test "order, length and whole names all matter" {
  expect not begins_with(["surname", "city"], ["city"])
  expect not begins_with(["surname", "city"], ["city", "surname"])
  expect not begins_with(["surname", "city", "age"], ["surname", "age"])
  expect not begins_with(["surname"], ["surname", "city"])
  expect not begins_with(["surname"], ["sur"])
}

// ## Names that can be stored

test "a column's name is tidy" {
  expect ColumnName.of(each("userId", "first name", "größe", "é".repeat(128))) is not none
}

test "an untidy name is refused" {
  expect ColumnName.of(
    each("", " ", "city ", "\u{a0}city", "ci\nty", "ci\u{200b}ty", "a".repeat(129))
  ) is none
}

test "an index has 1 to 32 different columns" {
  var names = List<ColumnName>()
  for count in 0..=33 {
    expect (Columns.of(names) is not none) == (1 <= count <= 32)
    names.push("c{count}")
  }

  expect Columns.of(["city", "age", "City"]) is none
}

// ## Names that can be proposed

fn is_accepted(column: Str) -> Bool {
  body = json.object().put("columns", [column]).put("size_bytes", 1).finish()
  json.try_decode<NewIndex>(body) is not none
}

fn every_char_in(property: Str, check: fn(Char)) {
  ranges = unicode.property_ranges(property) else panic("Unicode has that property")
  for range in ranges.chunks(2) {
    for code in range[0]..=range[1] { check(Char.of(u32(code)) else continue) }
  }
}

// This goes by a character's width on a screen, which the code doesn't look at.
test "a character that takes no room is accepted only if it's part of a letter" {
  every_char_in("Assigned", char => {
    is_part_of_a_letter = unicode.is_letter(char) or unicode.category(char).label.starts_with("M")
    if unicode.char_width(char) == 0 and not is_part_of_a_letter {
      expect not is_accepted("ci{char}ty")
    }
  })
}

test "a column can be named in any common script" {
  for script in [
    "Latin", "Greek", "Cyrillic", "Hebrew", "Arabic", "Devanagari", "Thai", "Katakana",
  ] {
    every_char_in(script, char => if unicode.is_letter(char) { expect is_accepted("{char}") })
  }

  expect is_accepted(each("first name", "price_€", "cafe\u{301}", "नाम", "名前", "이름"))
}

type Quoting = bare | standard | mysql | sql_server
type Direction = unsaid | upper | lower | mixed
data SqlColumn { quoting: Quoting, direction: Direction }

fn SqlColumn.spelled(self, name: Str) -> Text {
  quoted = match @quoting {
    :bare => "{name}"
    :standard => "\"{name}\""
    :mysql => "`{name}`"
    :sql_server => "[{name}]"
  }

  quoted + match @direction {
    :unsaid => ""
    :upper => " ASC"
    :lower => " asc"
    :mixed => "  Asc"
  }
}

test "of the ways to write an ascending index's columns in SQL, only one bare name is accepted" (
  first: SqlColumn,
  second: SqlColumn?,
) {
  name = each("city", "first name", "größe", "asc")
  written = first.spelled(name) + (second.map(it => each(",", ", ") + it.spelled("age")) else "")
  expect is_accepted(written) == (written == name)
}

test "a name can have any other ASCII symbol, and ASC anywhere but as its last word" {
  for code in u8('!')..='~' {
    char = Char(code)
    for name in ["{char}", "{char}city", "ci{char}ty", "city{char}", "city{char}asc"] {
      expect is_accepted(name) == (char is not '"' | '`' | '[' | ']' | ',')
    }
  }

  expect is_accepted(each("ASC", "asc city", "a asc b", "city ascii", "city\u{a0}ASC"))
}
