import unicode

fn is_accepted(column: Str) -> Bool {
  body = json.object().put("columns", [column]).put("size_bytes", 1).finish()
  json.try_decode<NewIndex>(body) is not none
}

fn every_char_in(property: Str, check: fn(Char)) {
  ranges = unicode.property_ranges(property) else panic("Unicode has that property")
  for range in ranges.chunks(2) {
    for code in range[0]..=range[1] { check(Char.of(u32(code)) else continue) }
  }
}

// This goes by a character's width on a screen, which the code doesn't look at.
test "a character that takes no room is accepted only if it's part of a letter" {
  every_char_in("Assigned", char => {
    is_part_of_a_letter = unicode.is_letter(char) or unicode.category(char).label.starts_with("M")
    if unicode.char_width(char) == 0 and not is_part_of_a_letter {
      expect not is_accepted("ci{char}ty")
    }
  })
}

test "a column can be named in any common script" {
  for script in [
    "Latin", "Greek", "Cyrillic", "Hebrew", "Arabic", "Devanagari", "Thai", "Katakana",
  ] {
    every_char_in(script, char => if unicode.is_letter(char) { expect is_accepted("{char}") })
  }

  expect is_accepted(each("first name", "price_€", "cafe\u{301}", "नाम", "名前", "이름"))
}

type Quoting = bare | standard | mysql | sql_server
type Direction = unsaid | upper | lower | mixed
data SqlColumn { quoting: Quoting, direction: Direction }

fn SqlColumn.spelled(self, name: Str) -> Text {
  quoted = match @quoting {
    :bare => "{name}"
    :standard => "\"{name}\""
    :mysql => "`{name}`"
    :sql_server => "[{name}]"
  }

  quoted + match @direction {
    :unsaid => ""
    :upper => " ASC"
    :lower => " asc"
    :mixed => "  Asc"
  }
}

test "of the ways to write an ascending index's columns in SQL, only one bare name is accepted" (
  first: SqlColumn,
  second: SqlColumn?,
) {
  name = each("city", "first name", "größe", "asc")
  written = first.spelled(name) + (second.map(it => each(",", ", ") + it.spelled("age")) else "")
  expect is_accepted(written) == (written == name)
}

test "a name can have any other ASCII symbol, and ASC anywhere but as its last word" {
  for code in u8('!')..='~' {
    char = Char(code)
    for name in ["{char}", "{char}city", "ci{char}ty", "city{char}", "city{char}asc"] {
      expect is_accepted(name) == (char is not '"' | '`' | '[' | ']' | ',')
    }
  }

  expect is_accepted(each("ASC", "asc city", "a asc b", "city ascii", "city\u{a0}ASC"))
}
