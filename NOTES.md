# Notes

## Rules that must always hold
1. I never retell my own story, and never get the same story twice, whoever goes to bed or gets up.
2. Until the reveal, I see only the version just before mine, and nobody's heirlooms.
3. Each of my points is for a particular word in one of my retellings, and I get every point that
   I've earned.
4. A retelling has fewer words than the version before it. An overlong one is sent back, and I can
   try again.
5. However often people go to bed and get up, the game can still finish, and nothing that was told in it
   is lost or changed.
6. The reveal shows every word of every version, and blames the right relative for each change. It
   never says that I moved a word when I kept the order that I was given.
7. If I keep reading, nothing that other people type or leave unread gets me cut off, or keeps me from
   finishing my reveal.
8. While I'm connected, nobody can tuck me in unless I've kept them waiting three minutes, or held a
   story that long.
9. Whenever a story is mine to retell, I'm told so without asking.
10. No ruling that I make or take back raises my own score.
11. A ruling changes nobody's words and no other story. Once it's taken back, every page, ledger and
    score is as if it had never been made.
12. Trying a ruling tells me nothing about a story that hasn't been revealed.
13. Getting up never takes a story from someone who's holding it.
14. However strangers fill the server, I can rejoin my game with my key and finish it. That ends where
    strangers with seats in games of their own have taken the last connections, as README.md says.

## Other rules
These add to what SPEC.md and README.md say.

### Words and names
- Hyphens and other punctuation separate words, but "didn't" and "3.50" are one word each. Each
  emoji is a word, and so is a sign such as ° or ★.
- Words that are run together, as in "GrandpaSoldTheGoat" or "sold'the'goat", aren't sent back, and keep
  no heirloom alive.
- A word keeps an heirloom alive whatever its case, accents or `'s`. A synonym doesn't.
- A word or a name is the same with any kind of apostrophe, and whether a letter and its accent come as
  one character or two.
- Invisible joiners and selectors don't change a word. A soft hyphen (U+00AD) or a word joiner (U+2060
  or U+FEFF) doesn't split one either, in any command. A zero-width space separates words.
- A name is one word of up to 20 characters that begins with a letter. It's unique in its party,
  ignoring case. An accent that's typed separately counts toward the 20, and a plain or curly
  apostrophe can't come first. Those limits apply wherever a name is typed, as in `tuck`.

### The lobby
- A new `story` replaces the player's earlier one, and they aren't ready until it has heirlooms. A new
  `mark` leaves them ready.
- The three minutes before a `tuck` have to be unbroken ones, in which the one player was ready and the
  other wasn't. Disconnecting and rejoining doesn't break them. So a guest who is connected and ready
  can't be removed, though anyone can tuck in one who is away.
- Going to bed or being tucked in leaves the party, story and all.

### Retelling
- A retelling may have two thirds of the words received, rounded down. From eight words down it may have
  six, or one fewer than were received if that's less.
- It needs three words, plus one for each later teller, so that the story can still shrink.
- In a party of up to five, everyone retells every other story.
- `look` shows how many retellings each player has left.

### Going to bed and getting up
- A sleeper's stop goes to the least busy player who isn't on that route and hasn't been sent that
  story, who gets an extra chance to score. It's skipped only if there's nobody. The sleeper keeps their
  points and can watch the reveal, and their own story stays in play.
- A sleeper may `wake` as often as they like, even if no stop comes back, and then counts as awake for
  everything. Rejoining wakes nobody, but says how to get up while stories are still out.
- A stop can come back however many hands it has been through. A story has words enough for a skipped
  one if it has three, plus one for each retelling to come, counting the sleeper's.
- A story hasn't been sent to a player if it only waited behind another, or if it came while they were
  away and was gone before they rejoined.

### The reveal
- A word that only moved wasn't lost or invented. The filler that the lists under a chart leave out is
  English, and an heirloom is never filler.
- A chart marks an extra copy of a word with `~`, as moved, even if the first stayed where it was.
- A word that's brought back gets a new column if its old one is out of order with the words that were
  kept.
- After the last story is revealed, a player may `host` or `join` another party.

### Rulings
- `allow` takes one word, and several words may count as one heirloom. An allowed word keeps its
  spelling, and the page's heading stays as it was marked. Only an allowed word can be disallowed.
- An author may rule even from bed, and may take back anyone's ruling. They count as in bed if they were
  when the last story came home. The others' rulings stand when the author comes back.
- A ruling on a story that isn't revealed gets the refusal that `show` gives, whatever follows the
  number.
- Everyone connected gets the news of a ruling and the new scoreboard, but not the page.
- A word is close to an heirloom if it's in a retelling, isn't in the original, isn't allowed, and
  begins with the same four characters or differs only by a final "s". Case, accents and `'s` don't
  count, and a letter with its marks is one character.
- A page says how to count a word only if one is close. There and in the news, heirlooms have the
  heading's order and spelling, and words have those of their first use in a retelling.

### Connections
- Disconnecting isn't going to bed. However a connection ends, `look` shows its player as away, and their
  stories wait until they rejoin or are tucked in. `rejoin` closes the player's earlier connection.
- Until a client is in a party, it's disconnected for a line that isn't a command, a wrong key, or five
  quiet minutes.
- A party is forgotten after a day with nobody connected. The server holds 1,000 parties, of which one
  address may have opened 50.

### Guessing codes
- An IPv6 /48 is one address. A right code uses no guess, even with a wrong key.
- While an address is out of guesses, every `join` is refused for too many wrong codes, and so is a
  `rejoin` without the right code and key. The connection stays open. That goes for a player who has a
  seat too, though their other commands and `host` work.

### Slow readers
- A client has stopped reading, or stalled, if the server has tried for five seconds to send it the next
  8 KB or so. Time in which the server sends it nothing doesn't count. Any client is disconnected after a
  minute of that.
- One message doesn't count toward the 256 KiB that a player may be behind, since a page can be larger:
  the one that they've begun, or else the largest.
- Besides `join`, `rejoin` and `next`, the commands that wait for such a player are `mark`, `start`,
  `bed`, `wake`, `tuck`, `allow` and `disallow`. Each waits only for those who were behind when it was
  read, and its sender's later lines wait with it. A player's own lines are read even while news keeps
  coming.

### A full server
- When memory is short, `host`, `join`, `story`, `mark` and `start` are refused. That leaves 16 MB for
  the games that are under way, and 128 KB more for each of their players, until their reveal is over.
- If unread mail is about to fill the server's memory, commands wait until there's room, and their
  senders still get their mail. A party that has been sent all of its own goes ahead of those that
  haven't. Meanwhile a client that stalls is disconnected, even partway through a message, and even if
  it's less than 256 KiB behind.
- The server is crowded once seven eighths of its places for connections are in use, or it hasn't 20 KB
  to spare for each one. A new client then gets `bye: The server is full.`, unless its first line is a
  `rejoin` with a key to a game that's under way. Clients that haven't sent a line don't count.
