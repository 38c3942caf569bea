// Helpers for scenes, which run the real main on a simulated network and clock. A connection is
// opened by the first line that's sent on its name, and reads only when the test says so.
import server/scenarios { write_bytes }
import ./fixtures { Welcome, welcome_in }
import ./main

pub const port = 8090

// It takes 80 bytes, which is the most that a name can, so news of its player adds up quickly.
pub const long_name = "\u{1d400}".repeat(20)

pub fn with_server(scenario: fn()) {
  scenarios.run(main.main, settings: ["--listen", "0.0.0.0:{port}"], scenario)
}

// Sends a line on the named connection, and returns what arrives.
pub fn say(connection: Str, line: Str) -> Text {
  write_bytes(connection, "{line}\n", 1s).bytes().utf8_lossy()
}

// Returns what has arrived on the named connection since it was last read.
pub fn hear(connection: Str) -> Text { write_bytes(connection, "", 100ms).bytes().utf8_lossy() }

// These name the connection after its player.
pub fn host(name: Str) -> Welcome { welcome_in(say(name, "host {name}")) }

pub fn join(code: Str, name: Str) -> Welcome { welcome_in(say(name, "join {code} {name}")) }

// What one player types. These share no word with each other or with the server's messages, so a
// test can tell who was shown what.
pub data Relative { name: Text, story: Text, heirlooms: Text }

pub const family: List<Relative> = [
  Relative {
    name: "Ann",
    story: "Grandpa traded our only goat for some leaky canoe early Tuesday morning.",
    heirlooms: "goat canoe Tuesday",
  },
  Relative {
    name: "Bob",
    story: "Mum hid burnt turkey inside Uncle Joe's piano until Easter came around.",
    heirlooms: "turkey piano Easter",
  },
  Relative {
    name: "Cy",
    story: "Nana once raced twelve nuns across Dublin riding somebody else's stolen tricycle.",
    heirlooms: "nuns Dublin tricycle",
  },
]

// Gets the family ready to start, and returns the party's code.
pub fn gather() -> Text {
  code = host("Ann").code
  for relative in family {
    if relative.name != "Ann" { _ = say(relative.name, "join {code} {relative.name}") }
    _ = say(relative.name, "story {relative.story}")
    expect say(relative.name, "mark {relative.heirlooms}").contains("ok: Your heirlooms")
  }

  hush()
  code
}

// Reads and drops what has arrived for the family.
pub fn hush() {
  for relative in family { _ = hear(relative.name) }
}
