fn texts(text: Str) -> List<Text> { split(text).map(word => word.text) }

fn key(text: Str) -> Text { split(text)[0].key }

fn keys(text: Str) -> List<Text> { split(text).map(word => word.key) }

expect texts(`"No," said Gran. She didn't pay $3.50!`)
  == ["No", "said", "Gran", "She", "didn't", "pay", "3.50"]

expect texts("the 'twins' – and the twins’ dog") == ["the", "twins", "and", "the", "twins", "dog"]
expect texts("दादी ने कहा") == ["दादी", "ने", "कहा"]
expect texts(" ... ") == []

test "punctuation and invisible characters don't glue words together" {
  glue = each("-", "_", "/", ",", ".", "''", "+", "\u{a0}", "\u{200b}", "\u{3164}")
  expect texts("old{glue}goat") == ["old", "goat"]
}

test "each emoji is a word" {
  expect texts("goat🐐🛶 👨‍👩‍👧") == ["goat", "🐐", "🛶", "👨‍👩‍👧"]
  expect key("❤️") == key("❤")
}

test "case, accents and 's don't make a different word" {
  expect key(each("ZOË", "zoe\u{308}", "Zoë's", "ZOE’S")) == "zoe"
  expect key("goats") != key("goat")
  expect key("दादी") != key("दादा")
}

test "a word is the same on another keyboard" {
  (marked, retold) = each(
    ("didn't", "didn´t"),
    ("O'Neill", "O‘Neill"),
    ("❤\u{fe0f}", "❤\u{fe0e}"),
    ("\u{95b}रा", "ज\u{93c}रा"),
    ("بچه\u{200c}ها", "بچهها"),
  )
  expect keys(retold) == [key(marked)]
}

test "a word has a key, and is still one word by itself" (text: Text) {
  for word in split(text) {
    expect word.key != ""
    expect split(word.text) == [word]
  }
}
