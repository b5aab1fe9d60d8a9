// For tests that edit a zone or a draft directly, with lines that are known to be good.
pub fn edit_of(line: Str) -> Edit { parse_edit(line) else panic("a bad edit: {line}") }

test "a name has one spelling" {
  expect parse_name(each("shop.example", "Shop.EXAMPLE", "shop.example.")) == "shop.example"
}

test "a malformed name is refused" {
  expect parse_name(each("", ".", "a..b", ".a", "a..", "a b", "é.example")) is none
}

test "a name and its labels may be as long as DNS allows" {
  label = "a".repeat(63)
  longest = "{label}.{label}.{label}.{"b".repeat(61)}"
  expect parse_name(longest) is not none
  expect parse_name("{longest}b") is none
  expect parse_name("{label}a.example") is none
}

test "an edit is a sign, a name and a record" {
  expect parse_edit("+ A.example. 0 DS 1 13 2 AB")
    == Edit { action: :add, name: "a.example", record: "0 DS 1 13 2 AB" }
  expect parse_edit("- a 2147483647 NS b")
    == Edit { action: :remove, name: "a", record: "2147483647 NS b" }
}

test "a malformed edit is refused" {
  line = each("", "+", "+ a", "+ a 60", "+ a 60 NS", "+ a 60 NS ", "* a 60 NS b", "+  a 60 NS b")
  expect parse_edit(line) is none
}

test "a record has one spelling, and can't hold a line break" {
  record = each("060 NS b", "2147483648 NS b", "60 ns b", "60 NS  b", "60 NS b ", "60 NS b\rc")
  expect Record.of(record) is none
}

test "a record may take 2,048 bytes" {
  expect Record.of("1 TXT {"x".repeat(2_042)}") is not none
  expect Record.of("1 TXT {"x".repeat(2_043)}") is none
}
