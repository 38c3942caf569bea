// Plays the game that README.md shows, against the real main.
import server/scenarios
import ./fixtures { welcome_in }
import ./scenes { hear, say, with_server }

const readme: Str = embed "../README.md"

// The example's lines, from the greeting to the end of its section.
fn example() -> List<Text> {
  rest = readme.cut_text("### A game for two").1 else panic("the README has no example")
  lines = rest.cut_text("\n#").0.trim_end().lines()
  greeting = lines.find_where(line => line.starts_with("    ")) else panic("it has no lines")
  lines[greeting..].map(line => copy line.trim_prefix("    "))
}

test "the README's game runs as shown, apart from its code and key" with scenarios {
  shown = example().join("\n") + "\n"
  sample = welcome_in(shown)
  expect shown.contains("reveal: Final scores:")
  with_server(() => {
    var played = hear("Ann")
    for line in example() {
      (name, typed) = line.cut_text("> ")
      command = typed else continue
      played += "{line}\n"
      code = if name == "Bob" { welcome_in(played).code } else { sample.code }
      reply = say(name, command.replace(sample.code, code))
      played += if name == "Ann" { reply } else { hear("Ann") }
    }

    real = welcome_in(played)
    expect played
        .replace(real.code, sample.code)
        .replace(real.key, sample.key)
        .replace("\n  \n", "\n\n")
      == shown
  })
}
