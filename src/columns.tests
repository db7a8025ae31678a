test "surname and city begins with surname, and with itself" {
  expect begins_with(["surname", "city"], ["surname"])
  expect begins_with(["surname", "city"], ["surname", "city"])
  expect begins_with(["surname", "CITY"], ["Surname", "city"])
}

test "order, length and whole names all matter" {
  expect not begins_with(["surname", "city"], ["city"])
  expect not begins_with(["surname", "city"], ["city", "surname"])
  expect not begins_with(["surname", "city", "age"], ["surname", "age"])
  expect not begins_with(["surname"], ["surname", "city"])
  expect not begins_with(["surname"], ["sur"])
}

test "a column's name is tidy" {
  expect ColumnName.of(each("userId", "first name", "größe", "é".repeat(128))) is not none
}

test "an untidy name is refused" {
  expect ColumnName.of(
    each("", " ", "city ", "\u{a0}city", "ci\nty", "ci\u{200b}ty", "a".repeat(129))
  ) is none
}

test "an index has 1 to 32 different columns" {
  var names = List<ColumnName>()
  for count in 0..=33 {
    expect (Columns.of(names) is not none) == (1 <= count <= 32)
    names.push("c{count}")
  }

  expect Columns.of(["city", "age", "City"]) is none
}
