expect parse("  HOST \t Zoë ") == :host("Zoë")
expect parse("host Great-aunt-O'Neill") == :host("Great-aunt-O'Neill")
expect parse("join bcdfgh Bob") == :join("BCDFGH", "Bob")

expect parse("ALLOW 3  goats\tGoat")
  == :play(:rule(Motion { verb: :allow, number: 3, terms: ["goats", "Goat"] }))

expect parse("disallow goats") fails :not_revealed
expect parse("dance") fails :unknown_command

test "a name is one short, visible word" {
  name = each("", "Aunt May", "9", "a:b", "a".repeat(21), "Ann\u{fe0f}", "\u{3164}")
  expect parse("host {name}") fails :bad_name
}

test "an accent that's typed separately counts toward the 20, and an apostrophe can't be first" {
  expect parse("host {"é".repeat(20)}") == :host("é".repeat(20))
  expect parse(
    "host {each("a".repeat(19) + "e\u{301}", "'Iolani", "‘Iolani", "’Iolani")}"
  ) fails :bad_name
}

test "text that could drive a terminal is refused" {
  expect parse("host Ann{each("\r", "\u{1b}[2J", "\u{202e}", "\u{9b}")}x") fails :unprintable
  expect parse([0xff]) fails :unprintable
}

test "no line makes the parser panic" (line: List<u8>) {
  _ = parse(line) catch _ {}
}
