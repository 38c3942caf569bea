// The reasons that a command is sent back. A refused command changes nothing.

pub type Refusal =
  | unknown_command
  | unprintable
  | line_too_long
  | bad_name
  | server_full
  | no_such_party
  | not_in_party
  | already_in_party
  | name_taken
  | party_full
  | too_many_words(count: Int, most: Int)
  | too_few_words(count: Int, fewest: Int)
  | not_in_story(word: Text)
  | not_three_words
  | nothing_to_retell
  | no_story_yet
  | game_has_started
  | too_few_players
  | not_ready(names: List<Text>)
  | no_such_player
  | already_in_bed(name: Text)
  | already_awake
  | too_early_to_wake
  | too_late_to_wake
  | still_awake(name: Text)
  | game_is_over
  | wrong_key
  | too_early_to_reveal
  | not_revealed
  | all_revealed
  | bad_ruling
  | not_one_word(text: Text)
  | author_is_here(name: Text)
  | authors_ruling
  | raises_own_score
  | not_retold(word: Text)
  | is_an_heirloom(word: Text)
  | already_allowed(word: Text)
  | not_marked(word: Text)
  | not_allowed(word: Text)
  | too_many_parties
  | too_many_guesses

pub fn Refusal.explain(self) -> Text {
  match self {
    :unknown_command => "I don't know that command. Type: help"
    :unprintable => "Send plain UTF-8 text, with no control characters."
    :line_too_long => "That's far too long. Try a shorter one."
    :bad_name => "A name is one word of up to 20 letters, digits, hyphens and apostrophes."
    :server_full => "The server has no room for that. Try again later."
    :no_such_party => "No party has that code."
    :not_in_party => "You aren't in a party. Type: host NAME, or: join CODE NAME"
    :already_in_party => "You're in a party already."
    :name_taken => "Someone at that party has that name."
    :party_full => "That party is full."
    :too_many_words(count, most) => "That's {count} words, and the limit is {most}. Try again."
    :too_few_words(count, fewest) =>
      "That's {count.with_noun("word", "words")}, and it needs at least {fewest}. Try again."
    :not_in_story(word) => "\"{word}\" isn't in your story."
    :not_three_words => "Mark exactly three different words."
    :nothing_to_retell => "You have no story to retell just now."
    :no_story_yet => "Tell your story first. Type: story TEXT"
    :game_has_started => "The game has already started."
    :too_few_players => "It takes at least two to play."
    :not_ready(names) => "Not everyone is ready. Still to finish: {names.join(", ")}."
    :no_such_player => "Nobody here has that name."
    :already_in_bed(name) => "{name} is in bed already."
    :already_awake => "You're awake already."
    :too_early_to_wake => "The game hasn't started, so nobody is in bed."
    :too_late_to_wake => "Every story is home, so it's too late to get up."
    :still_awake(name) => "{name} is connected, and hasn't kept you waiting for three minutes."
    :game_is_over => "The retelling is over, so nobody is holding it up."
    :wrong_key => "That isn't the key of anyone at that party."
    :too_early_to_reveal => "No peeking until every story is home."
    :not_revealed => "No story with that number has been revealed."
    :all_revealed => "Every story has been revealed."
    :bad_ruling => "Type: allow NUMBER WORD HEIRLOOM, or: disallow NUMBER WORD"
    :not_one_word(text) => "\"{text}\" isn't one word."
    :author_is_here(name) => "It's {name}'s story, and {name} is here to rule on it."
    :authors_ruling => "The story's author made that ruling, so only they can take it back."
    :raises_own_score => "That would raise your own score, so it's for someone else to rule."
    :not_retold(word) => "\"{word}\" isn't in any retelling of that story."
    :is_an_heirloom(word) => "\"{word}\" is one of that story's heirlooms."
    :already_allowed(word) => "\"{word}\" is allowed already in that story."
    :not_marked(word) => "\"{word}\" isn't one of the three heirlooms that were marked."
    :not_allowed(word) => "\"{word}\" hasn't been allowed in that story."
    :too_many_parties => "Your address has opened too many parties. Try again tomorrow."
    :too_many_guesses => "That's too many wrong codes. Wait a minute."
  }
}
