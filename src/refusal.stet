// The reasons that a command is sent back. A refused command changes nothing.

pub type Refusal =
  | unknown_command
  | unprintable
  | line_too_long
  | bad_name
  | server_full
  | no_such_party
  | not_in_party
  | already_in_party
  | name_taken
  | party_full

pub fn Refusal.explain(self) -> Text {
  match self {
    :unknown_command => "I don't know that command. Type: help"
    :unprintable => "Send plain UTF-8 text, with no control characters."
    :line_too_long => "That's far too long. Try a shorter one."
    :bad_name => "A name is one word of up to 20 letters, digits, hyphens and apostrophes."
    :server_full => "The server has no room for that. Try again later."
    :no_such_party => "No party has that code."
    :not_in_party => "You aren't in a party. Type: host NAME, or: join CODE NAME"
    :already_in_party => "You're in a party already."
    :name_taken => "Someone at that party has that name."
    :party_full => "That party is full."
  }
}
