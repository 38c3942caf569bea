# Notes

## Open questions
SPEC.md is a short brief. These are the guesses that the owner is likeliest to want changed.
- **How much shorter is a retelling?** A third shorter than the version received.
- **Does everyone retell every story?** Only in a party of up to five. A story has four retellers at
  most, since little is left of it after that.
- **When is an heirloom alive?** When the same word is there, whatever its case, accents or `'s`.
  "Goats" doesn't keep "goat" alive, and nor does a synonym.
- **Can someone get out of bed?** They can watch the reveal, but they retell no more in that game.
- **Should a game outlive the server?** It doesn't. Nothing is written to disk.
- **Should a party be able to remove an unwanted guest?** It can't, once they're connected and ready.
- **Is it a secret who passed me a story?** No message says, but `look` shows whose count just went
  down. `look` could leave out the counts.
- **Should words that are run together be sent back?** "GrandpaSoldTheGoat" and "sold'the'goat" are
  one word each, so they get around the limit, though they keep no heirloom alive. A longest word
  would stop that, but would also refuse some real ones.
- **Is a repeated word "moved"?** A chart marks an extra copy of a word with `~`, even if the first
  stayed where it was. It could have a mark of its own.

## Rules that must always hold
1. I never retell my own story, and never get the same story twice, whoever goes to bed.
2. Until the reveal, I see only the version just before mine, and nobody's heirlooms.
3. Each of my points is for a particular word in one of my retellings, and I get every point that
   I've earned.
4. A retelling has fewer words than the version before it. An overlong one is sent back, and I can
   try again.
5. When someone goes to bed, the game can still finish, and nothing that was told in it is lost.
6. The reveal shows every word of every version, and blames the right relative for each change.
7. Other people's failing to read never cuts me off, or keeps me from finishing my reveal.
8. While I'm connected, nobody can tuck me in unless I've kept them waiting three minutes, or held a
   story that long.
9. Whenever a story is mine to retell, I'm told so without asking.

## Other rules
- Hyphens and other punctuation separate words, but "didn't" and "3.50" are one word each. Each
  emoji is a word, and so is a sign such as ° or ★. Letters with nothing between them are one word,
  so the limits don't suit Chinese, Japanese or Thai.
- A word or a name is the same on any keyboard: with any kind of apostrophe, and whether a letter
  and its accent come as one character or two. Invisible joiners and selectors don't change a word.
- The limit is two thirds of the words received, rounded down. From eight words down it's six, or one
  fewer than were received if that's less.
- A retelling needs three words, plus one for each later teller, so that the story can still shrink.
- An heirloom scores once in a retelling, however often it's repeated. Authors score nothing for
  their own story, and a tie shares its place.
- There are no rounds or timers. A player has one story at a time, and isn't told whose it is.
- The host has no special powers. Anyone may `start`, `tuck` or `next`, and nobody joins after `start`.
- A new `story` replaces the player's earlier one, and they aren't ready until it has heirlooms. A new
  `mark` leaves them ready.
- Before `start`, a connected player can be tucked in only by someone who's ready, after three
  unbroken minutes in which the one was ready and the other wasn't. Disconnecting and rejoining
  doesn't break those minutes. Anyone can tuck in a player who is away.
- A sleeper's stop goes to the least busy player who isn't on that route, who gets an extra chance to
  score. If there's nobody, the stop is skipped. The sleeper keeps their points, and their own story
  stays in play.
- Going to bed or being tucked in before `start` leaves the party, story and all.
- Disconnecting isn't going to bed. The player's stories wait until they rejoin or are tucked in.
- `rejoin` closes the player's earlier connection.
- Scores count only the stories revealed so far.
- A word that only moved wasn't lost or invented. The lists under a chart leave out English filler
  such as "the", unless it's an heirloom.
- After the last story is revealed, a player may `host` or `join` another party.
- A party is forgotten after a day with nobody connected. The server holds 1,000 parties, of which one
  address may have opened 50.
- When memory is short, `host`, `join`, `story` and `start` are refused. That leaves 16 MB for the
  games that are under way, and 128 KB more for each of their players, until their reveal is over.
- Every address gets 30 wrong party codes, and then one more every two seconds. An IPv6 /48 is one
  address. A right code uses no guess, even with a wrong key.
- A `rejoin` with the right code and key is never held up by that limit. While an address is out of
  guesses, any other `join` or `rejoin` is refused for too many wrong codes, and the connection stays
  open. That goes for a player who has a seat too, though their other commands and `host` work.
- A name is one word of up to 20 characters that begins with a letter. It's unique in its party,
  ignoring case.
- Until a client is in a party, it's disconnected for a line that isn't a command, a wrong key, or five
  quiet minutes. Any client is disconnected if it falls 256 KiB behind in reading, or reads nothing
  for a minute while the server is trying to send.
- If unread mail is about to fill the server's memory, commands wait until there's room. Meanwhile a
  client that reads none of its mail for two seconds is disconnected, even partway through a message.
- However a connection ends, `look` then shows its player as away, and they can rejoin.
