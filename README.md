# Family Story Whispers

This is the server for a party game that a family plays on game night, with 2 to 32 players who each
have a terminal. Everyone types a short family story, and secretly marks three of its words as
*heirlooms*. Each story then travels along its own *route* of up to four other players. Each of them
sees only the version just before theirs, and retells it in fewer words. You score by keeping heirlooms
alive without knowing which they are. Once every story is *home*, at the end of its route, the *reveal*
shows who lost or invented each detail.

## Running a game
Build the server and start it:

    stet build
    tmp/main --listen 127.0.0.1:7777

Each player then connects with a plain TCP client, as in `nc 127.0.0.1 7777`. To play across the house,
listen on `0.0.0.0:7777`. Nothing is encrypted, and games are kept only in memory.

### A game for two
A line that begins with `Ann>` or `Bob>` is what that player types, without the prefix. The other lines
are what Ann sees, and Bob sees much the same. Your party will have its own code and keys.

    hello: This is Family Story Whispers. Type: host NAME, or: join CODE NAME, or: help
    Ann> host Ann
    ok: Welcome, Ann. Your party's code is SBWQGF.
      Others type: join SBWQGF NAME
      If you get cut off, type: rejoin SBWQGF 0123456789abcdef0123456789abcdef
    turn: Tell a family story in 7 to 100 words. Type: story TEXT
    Bob> join SBWQGF Bob
    news: Bob has joined.
    Ann> story On Tuesday Grandpa traded our goat for a canoe
    ok: I have your story.
    turn: Secretly pick three of its words as heirlooms. Type: mark A B C
    Ann> mark Grandpa goat canoe
    ok: Your heirlooms are locked away.
    news: Ann is ready.
    Bob> story Mum hid the burnt turkey in the piano until Easter
    Bob> mark turkey piano Easter
    news: Bob is ready. If that's everyone, type: start
    Ann> start
    ok: Here we go.
    news: Ann has started the game.
    turn: Retell these 10 words in 3 to 6. Type: retell TEXT
      Mum hid the burnt turkey in the piano until Easter
    Bob> retell Grandpa traded our goat away
    Ann> retell Mum hid turkey in piano Easter
    ok: Passed on. That was your last.
    news: Every story is home.
    turn: For story 1 of 2, one of you type: next
    Ann> next
    reveal: Story 1 of 2, by Ann. Heirlooms: *Grandpa*, *goat*, *canoe*
      Key: *heirloom*   +invented   ^brought back   ~moved   --- lost here

      Ann  On Tuesday Grandpa traded our goat for a canoe
      Bob  Grandpa traded our goat away

      Ann  On  Tuesday *Grandpa* traded our *goat* for a   *canoe*
      Bob  --- ---     *Grandpa* traded our *goat* --- --- ---     +away

      Bob  lost: Tuesday, *canoe*
           invented: away
           scored: +1 kept *Grandpa* (word 1), +1 kept *goat* (word 4)
    turn: For story 2 of 2, one of you type: next
    Bob> next
    reveal: Story 2 of 2, by Bob. Heirlooms: *turkey*, *piano*, *Easter*
      Key: *heirloom*   +invented   ^brought back   ~moved   --- lost here

      Bob  Mum hid the burnt turkey in the piano until Easter
      Ann  Mum hid turkey in piano Easter

      Bob  Mum hid the burnt *turkey* in the *piano* until *Easter*
      Ann  Mum hid --- ---   *turkey* in --- *piano* ---   *Easter*

      Ann  lost: burnt, until
           scored: +1 kept *turkey* (word 3), +1 kept *piano* (word 5), +1 kept
           *Easter* (word 6)
    reveal: Final scores:
      1.  Ann  3
      2.  Bob  2
    turn: That's all. Type: show NUMBER, or: scores NAME, or to play again: host NAME

## Playing
| Type | To |
|-|-|
| `host NAME` | open a party, and get a code to read out |
| `join CODE NAME` | join it |
| `story TEXT` | tell a family story, in 7 to 100 words |
| `mark A B C` | secretly pick three of its words as heirlooms |
| `start` | start, once everyone is ready. Nobody can join after that |
| `retell TEXT` | retell the story that you've been handed, in about a third fewer words |
| `bed` | drop out, so that the stories are routed around you |
| `tuck NAME` | do that for someone who has disconnected, or kept you waiting three minutes. Before `start`, those only count while you're ready |
| `wake` | get up again, after going to bed or being tucked in during a game |
| `next` | reveal the next story to everyone, once they're all home |
| `show NUMBER` | see a revealed story again |
| `scores`, `scores NAME` | see the scores, or the word behind each of a player's points |
| `allow NUMBER WORD HEIRLOOM` | count a word as that heirloom, in one revealed story |
| `disallow NUMBER WORD` | take that ruling back |
| `rejoin CODE KEY` | get your seat back, with the key that you were given when you joined |
| `look`, `help`, `quit` | see who's doing what, list the commands, or hang up |

The host has no special powers, so anyone may `start`, `tuck` or `next`. There are no rounds or timers.
You have one story at a time, and aren't told whose it is. Words that are run together count as one, so
the game doesn't suit languages that are written without spaces, such as Chinese, Japanese or Thai.

### Points
You get 1 point for each heirloom in your retelling, however often you repeat it, or 3 if it had been
lost before the story reached you. Your own story scores you nothing. The scores count only the stories
that have been revealed, and a tie shares its place.

### Going to bed and getting up
Your place on a story's route is your *stop*. When you go to bed, each of your stops goes to another
player, or is skipped. When you get up, you get back what you can of the stops that you began with. One
that went to another player comes back until they're that story's next teller. One that was skipped goes
on the end of the story's route, if it isn't home and has words enough for one more teller. A story that
you'd already been sent doesn't come back.

### Close calls
"Goats" doesn't keep the heirloom "goat" alive, unless the family allows it. So a story's page ends with
any words that have been allowed, and those that came close:

    Allowed for *goat*: goats (Ann)
    Close to *canoe*: canoes
    To count one, Ann can type: allow 3 WORD HEIRLOOM

The story's author rules on those, or on any other retold word, even after the final scores. While
the author is away or in bed, the others may too, but they can't raise their own score or take back
the author's rulings. An allowed word is that heirloom in every version of the story, so it can also
turn a later teller's 3 into 1.

## Limits on a busy server
Each address gets 30 wrong party codes, and then one more every two seconds. Everyone behind one proxy
shares that limit, so one guesser there holds up the others' `join`, though never their `rejoin`.

A server that's nearly out of memory or connections keeps the rest for games that are under way.
There's no limit on connections per address, so strangers with enough seats in games of their own can
take the last places. A `rejoin` then gets `bye: The server is full.` until one is free.

While a player is more than 256 KiB behind in reading, commands that make news at their party wait
until they've read back down to that. That includes `join`, `rejoin` and `next`, but not `retell`. If
the player stops reading for five seconds meanwhile, they're disconnected. A player who reads very
slowly is kept, and may slow their own party's news. This slows down a flood, and an ordinary game never
meets it.

## The protocol
A command is one line of UTF-8, of up to 4,096 bytes. Each message from the server begins with a
tag, and its later lines are indented by two spaces. Messages can arrive at any time.

| Tag | Means |
|-|-|
| `hello:`, `bye:` | the connection has opened, or is about to close |
| `ok:`, `sorry:` | your command was carried out, or was sent back and changed nothing |
| `turn:` | the game is waiting for you |
| `news:`, `reveal:` | something happened at the party. To `bed`, `tuck`, `wake`, `next`, `show`, `allow` and `disallow`, this is the reply |

## What's proved
The proofs start from text that's already split into words, and say nothing of a command that crashes.

**The game**
- A story's heirlooms are three different words of it, and `mark` takes any three such words. A new
  game has one story for each player, which is the one that they entered, with its heirlooms.
- No route has anyone on it twice, counting the author, even after repairs and getting up. As planned,
  any two routes differ at every stop.
- Someone who goes to bed with a story that they've been sent is never on its route again.
- Until every story is home, the game gives out only a story's latest version, and only for the
  player who retells it next. Nobody else's retelling or bedtime swaps it while they're reading.
- A retelling is accepted exactly when it fits the limits in NOTES.md, and otherwise changes nothing.
  Some length always fits, and each version has fewer words than the one before.
- No story waits for someone in bed, and going to bed loses no story or retelling. Until the game is
  over, someone who's awake has a story to retell. Each retelling leaves one fewer to come, and a
  bedtime adds none. Getting up can bring some back, but no story ever has more than four retellers.
- Any sleeper can get up, and nobody else. Getting up takes no story from its next teller, changes
  nothing that was told, and wakes nobody else. The sleeper's stops, or turns on a route, come back
  exactly as NOTES.md says.
- These proofs go by the game's records of who began with each stop, and who has been sent each story.
  That those records are right is only tested. So is that each retelling, bedtime and `wake` reaches
  game.stet unchanged, and that a sleeper's stop is offered to the others at all.

**Being told** (party.stet)
- Whenever a command leaves a connected player with a new story to retell, whoever typed it, the party
  writes them a `turn:` for that story.
- `wake` works for any sleeper while stories are out, and otherwise it's refused and changes nothing.
  It writes the news to every connected player, and another `turn:` to just those whose range of words
  has changed. It restarts nobody's three minutes.
- That a `turn:` prints the story and its range rightly is only tested. So are delivering it, and
  telling someone who was away when they rejoin.

**A busy server**
- Adding a message to an open outbox keeps all that's in it, and closes it only if that message is a
  goodbye. When a client is dropped, and when a command waits, are only tested.
- In a lobby, a player's command that isn't checked for room stores no story or heirloom, and starts no
  game. Making that check, and how much memory anything takes, are only tested.

**Secrets** (privacy.stet)
- Until every story is home, nothing that a party sends a player depends on anyone's heirlooms, or on
  any version but the one that's for them to retell. That covers joining, rejoining, disconnecting
  and every command in a party, with their refusals. Only a refused `mark` also depends on the
  player's own story, and others can tell whether a line was accepted.
- That proof supposes that the routes give no secret away, which is only tested. There's one exception:
  after a `wake`, `look` can show that a story had too few words left for a skipped stop to come back.
- That proof covers the messages that a party writes, and not their delivery. It says nothing of timing, of
  players' keys or of whose story someone has.
- No connection has two seats in a party. That rests on a check at run time, at each `join` and
  `rejoin`, that the connection has none yet.

**Rulings** (hearing.stet and showing.stet)
- Setting aside who asks, a word can be allowed exactly when it was retold and is neither an heirloom
  nor allowed already, and the heirloom was marked. Only the author can take back the author's rulings.
- An allowed word counts as its heirloom in every version, and every other word as itself. A ruling
  changes nobody's words, no other word's ruling and no other story.
- Making a ruling and taking it back leaves the story's record exactly as it was. That this holds
  with other rulings in between, down to the pages and ledgers, is only tested.
- No ruling raises the score of the player who makes it or takes it back. That rule is checked on
  every call.
- A ruling on a story that hasn't been revealed always gets the same refusal. No ruling's answer or
  scoreboard depends on what's in such a story.
- Nobody else rules while the author is connected and isn't in bed.
- These proofs take as given who is connected, who is in bed, who typed a ruling and which words they
  typed. Passing those on rightly is only tested. So are that no other ruling is refused, who hears the
  news, the close words and the end of a page.

**Points**

Here and in the reveal, the proofs are about the story that they're given. That every story reaches
the reveal, and that its rulings are applied to its page and to the scores, are only tested.
- Each award is for one heirloom word in one retelling, and each heirloom in a retelling gets exactly
  one. It's worth 3 if the version before lacked that word, and otherwise 1. Nobody gets an award
  from a story that they didn't retell.
- `scores NAME` has one line for each of that player's awards, which begins with its points, and the
  total above them is their sum. The scoreboard has one row for each player, with that same total,
  and a tie shares its place. Printing and sorting the scoreboard, the rest of a ledger's line, and
  counting only the revealed stories are only tested.

**The reveal**
- A chart's columns hold every word of every version, in order. Each word's cell has its text, and
  is marked as an heirloom, invented or brought back exactly when that's so. Breaking the columns
  into blocks drops none. Which words are marked as moved is only tested.
- A version's lists of lost, invented and brought back words have each such word once, apart from
  filler, and no other word.
- These proofs stop at the cells and the lists. Padding and joining them into a page, beside the
  right names, is only tested.

## What's only tested
- Splitting text into words, comparing words and names, and which words share a column.
- That the hub and the connections leak nothing either. secrets.tests plays each evening through the
  hub twice, with different secrets, and compares every byte that a player is sent. It also checks
  that nobody is sent another's key, that the seats are shuffled, and that no message gives the
  seating away in a game where nobody goes to bed. Players who watch when each story arrives, and
  compare that with `look`, can still work out who passed it to them, and a `wake` can show whose it is.
- That the parts are wired together. rules.tests plays whole games, with hang-ups, bedtimes and
  wakings, and checks the stories that are handed out, the revealed versions and the ledgers against
  what was typed. It also checks each ruling against a plain model, as game.tests does for the stops
  that come back. chart.tests reads printed charts back, and checks that a teller who kept the order
  has no word marked as moved.
- The rest of what happens on a connection: parsing, the lobby, who may `tuck` and `rejoin`, players
  acting at once, the quotas on parties, and the limit on guessing codes.
- Reading speeds. talk.tests floods a party in six ways, and checks that a player who reads 200 KB or
  20 KB a second misses nothing, and that one who stops is dropped. It also has players type while
  memory is short.
- On the built server:
  - test/run.stet plays the largest games, in one of which 31 players keep going to bed and getting up.
  - test/memory.stet fills its memory, and checks that it refuses new games, and that every game it has
    started can be played to its end with the longest retellings. It also checks that the largest page
    cuts nobody off, and that every retold word can be allowed while the server is full.
  - test/stalls.stet checks that a player who reads gets the whole reveal, while the others stop reading
    in five different ways.
  - test/floods.stet sends thousands of commands, or a whole reveal, at a player who reads 200 KB a
    second.
  - test/crowds.stet has a family finish while strangers fill the server with stories, marks, idle
    connections or pages that they read slowly.

## Where things are
In src/, talk.stet handles a connection, protocol.stet parses its lines, and hub.stet holds the
parties and delivers their mail, which waits in outbox.stet. party.stet runs one evening, game.stet its stories, and showing.stet
and chart.stet its reveal. hearing.stet keeps the rulings on a story. privacy.stet is only a proof.
NOTES.md has the finer rules.
