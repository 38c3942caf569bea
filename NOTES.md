# Notes

## Rules that must always hold
1. I never retell my own story, and never get the same story twice, whoever goes to bed or gets up.
2. Until the reveal, I see only the version just before mine, and nobody's heirlooms.
3. Each of my points is for a particular word in one of my retellings, and I get every point that
   I've earned.
4. A retelling has fewer words than the version before it. An overlong one is sent back, and I can
   try again.
5. When someone goes to bed, the game can still finish, and nothing that was told in it is lost.
6. The reveal shows every word of every version, and blames the right relative for each change. It
   never says that I moved a word when I kept the order that I was given.
7. If I keep reading, nothing that other people type or leave unread gets me cut off, or keeps me from
   finishing my reveal.
8. While I'm connected, nobody can tuck me in unless I've kept them waiting three minutes, or held a
   story that long.
9. Whenever a story is mine to retell, I'm told so without asking.
10. No ruling that I make or take back raises my own score.
11. A ruling changes nobody's words and no other story. Once it's taken back, every page, ledger and
    score is as if it had never been made.
12. Trying a ruling tells me nothing about a story that hasn't been revealed.
13. Getting up never takes a story from someone who's holding it, and changes nothing that has been
    told.
14. However often people go to bed and get up, the game can still finish.
15. However strangers fill the server, I can rejoin my game with my key and finish it. That ends where
    strangers with seats in games of their own have taken the last connections, as README.md says.

## Other rules
- Hyphens and other punctuation separate words, but "didn't" and "3.50" are one word each. Each
  emoji is a word, and so is a sign such as ° or ★.
- Words that are run together, as in "GrandpaSoldTheGoat" or "sold'the'goat", are one word and aren't
  sent back. They keep no heirloom alive.
- An heirloom is alive when the same word is there, whatever its case, accents or `'s`. "Goats" doesn't
  keep "goat" alive, and nor does a synonym, unless it's allowed.
- A word or a name is the same on any keyboard: with any kind of apostrophe, and whether a letter
  and its accent come as one character or two. Invisible joiners and selectors don't change a word.
- A soft hyphen (U+00AD) or a word joiner (U+2060 or U+FEFF) neither splits a word nor changes it, in a
  story, a retelling, a `mark` or a ruling. A zero-width space separates words.
- The limit is two thirds of the words received, rounded down. From eight words down it's six, or one
  fewer than were received if that's less.
- A retelling needs three words, plus one for each later teller, so that the story can still shrink.
- A story has four retellers at most, so everyone retells every other story only in a party of up to
  five.
- An heirloom scores once in a retelling, however often it's repeated. Authors score nothing for
  their own story, and a tie shares its place.
- There are no rounds or timers. A player has one story at a time, and isn't told whose it is.
- `look` shows how many retellings each player has left, though that can give away who just passed a
  story on.
- The host has no special powers. Anyone may `start`, `tuck` or `next`, and nobody joins after `start`.
- A new `story` replaces the player's earlier one, and they aren't ready until it has heirlooms. A new
  `mark` leaves them ready.
- Before `start`, a connected player can be tucked in only by someone who's ready, after three
  unbroken minutes in which the one was ready and the other wasn't. Disconnecting and rejoining
  doesn't break those minutes. Anyone can tuck in a player who is away.
- A guest who is connected and ready can't be removed from a lobby.
- A sleeper's stop goes to the least busy player who isn't on that route and hasn't been sent that
  story, who gets an extra chance to score. If there's nobody, the stop is skipped. The sleeper keeps
  their points, and their own story stays in play. They can watch the reveal, but retell no more unless
  they get up.
- A sleeper may `wake` until every story is home, as often as they like, even if no stop comes back.
  They then count as awake for everything. Rejoining wakes nobody, but says how to get up while stories
  are still out.
- Whoever gets up gets back only stops that they began the game with. One that went to another player
  comes back unless that player has retold the story or is its next teller, however many hands the stop
  has been through. One that was skipped goes on the end of its route, if the story isn't home and has
  three words plus one for each retelling to come, counting theirs. So `look` can give away whether a
  story is that short.
- No stop ever comes back on a story that the sleeper has been sent, such as the one that they were
  holding. One that only waited behind another, or that came while they were away and was gone before
  they rejoined, hasn't been sent.
- When getting up makes a route longer, whoever holds that story gets its `turn:` again, with the new
  range. That doesn't restart their three minutes.
- Going to bed or being tucked in before `start` leaves the party, story and all.
- Disconnecting isn't going to bed. The player's stories wait until they rejoin or are tucked in.
- `rejoin` closes the player's earlier connection.
- Scores count only the stories revealed so far.
- A word that only moved wasn't lost or invented. The lists under a chart leave out English filler
  such as "the", unless it's an heirloom.
- A chart marks an extra copy of a word with `~`, as moved, even if the first stayed where it was.
- A word that's brought back gets a new column if its old one is out of order with the words that were
  kept.
- `allow` takes one word that's in a retelling of a revealed story, and isn't one of its heirlooms or
  allowed already, and one of the three heirlooms that were marked. Several words may count as one
  heirloom. Only an allowed word can be disallowed. Both work after the final scores too.
- An allowed word is that heirloom in every version of that story, even the original, and keeps its
  spelling. So a ruling can turn a later teller's 3 into 1. The heading stays as it was marked.
- A story's author rules on it, even from bed, and may take back any ruling. While they're away, or
  if they were in bed when the last story came home, so may any other player, who can't take back the
  author's rulings. Rulings stand when the author comes back.
- A ruling on a story that isn't revealed gets the refusal that `show` gives, whatever follows the
  number.
- Everyone connected gets the news of a ruling and the new scoreboard, but not the page.
- A word is close to an heirloom if it's in a retelling, isn't in the original, isn't allowed, and
  begins with the same four characters or differs only by a final "s". Case, accents and `'s` don't
  count, and a letter with its marks is one character. Being close scores nothing.
- A page ends with each heirloom's allowed words, then each one's close words, and then how to count
  one if any is close. There and in the news, heirlooms have the heading's order and spelling, and
  words have those of their first use in a retelling.
- After the last story is revealed, a player may `host` or `join` another party.
- A party is forgotten after a day with nobody connected. The server holds 1,000 parties, of which one
  address may have opened 50.
- When memory is short, `host`, `join`, `story`, `mark` and `start` are refused. That leaves 16 MB for
  the games that are under way, and 128 KB more for each of their players, until their reveal is over.
- The server is crowded once seven eighths of its places for connections are in use, or it hasn't 20 KB
  to spare for each one. A new client then gets `bye: The server is full.`, unless its first line is a
  `rejoin` with a key to a game that's under way. Clients that haven't sent a line don't count.
- Every address gets 30 wrong party codes, and then one more every two seconds. An IPv6 /48 is one
  address. A right code uses no guess, even with a wrong key.
- A `rejoin` with the right code and key is never held up by that limit. While an address is out of
  guesses, any other `join` or `rejoin` is refused for too many wrong codes, and the connection stays
  open. That goes for a player who has a seat too, though their other commands and `host` work. So
  after a reveal, a guesser at their address can delay their next party.
- A name is one word of up to 20 characters that begins with a letter. It's unique in its party,
  ignoring case. An accent that's typed separately counts toward the 20, and a plain or curly
  apostrophe can't come first. Those limits apply wherever a name is typed, as in `tuck`.
- Until a client is in a party, it's disconnected for a line that isn't a command, a wrong key, or five
  quiet minutes.
- A client has stalled if the server has tried for five seconds to send it the next 8 KB or so. Time in
  which the server sends it nothing doesn't count. Any client is disconnected after a minute of that.
- One message doesn't count toward the 256 KiB that a player may be behind, since a page can be larger:
  the one that they've begun, or else the largest.
- The commands that wait for a player who's too far behind are `join`, `rejoin`, `mark`, `start`, `bed`,
  `wake`, `tuck`, `next`, `allow` and `disallow`. Each waits only for those who were behind when it was
  read, and its sender's later lines wait with it. A player's own lines are read even while news keeps
  coming.
- If unread mail is about to fill the server's memory, commands wait until there's room, and their
  senders still get their mail. A party that has been sent all of its own goes ahead of those that
  haven't. Meanwhile a client that stalls is disconnected, even partway through a message, and even if
  it's less than 256 KiB behind.
- However a connection ends, `look` then shows its player as away, and they can rejoin.
