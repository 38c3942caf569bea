// The reasons that a command is sent back. A refused command changes nothing.

pub type Refusal = unknown_command | unprintable | bad_name | server_full

pub fn Refusal.explain(self) -> Text {
  match self {
    :unknown_command => "I don't know that command."
    :unprintable => "Send plain UTF-8 text, with no control characters."
    :bad_name => "A name is one word of up to 20 letters, digits, hyphens and apostrophes."
    :server_full => "The server has no room for that. Try again later."
  }
}
