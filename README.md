# Family Story Whispers

This is the server for a party game that a family plays on game night, with 2 to 32 players who each
have a terminal. Everyone types a short family story, and secretly marks three of its words as
*heirlooms*. Each story then travels along its own *route* of up to four other players. Each of them
sees only the version just before theirs, and retells it in fewer words. You score by keeping heirlooms
alive without knowing which they are. Once every story is *home*, at the end of its route, the *reveal*
shows who lost or invented each detail.

## Running a game
Build the server and start it:

    stet build
    tmp/main --listen 127.0.0.1:7777

Each player then connects with a plain TCP client, as in `nc 127.0.0.1 7777`. To play across the house,
listen on `0.0.0.0:7777`. Nothing is encrypted, and games are kept only in memory.

### A game for two
A line that begins with `Ann>` or `Bob>` is what that player types, without the prefix. The other lines
are what Ann sees, and Bob sees much the same. Your party will have its own code and keys.

    hello: This is Family Story Whispers. Type: host NAME, or: join CODE NAME, or: help
    Ann> host Ann
    ok: Welcome, Ann. Your party's code is SBWQGF.
      Others type: join SBWQGF NAME
      If you get cut off, type: rejoin SBWQGF 0123456789abcdef0123456789abcdef
    turn: Tell a family story in 7 to 100 words. Type: story TEXT
    Bob> join SBWQGF Bob
    news: Bob has joined.
    Ann> story On Tuesday Grandpa traded our goat for a canoe
    ok: I have your story.
    turn: Secretly pick three of its words as heirlooms. Type: mark A B C
    Ann> mark Grandpa goat canoe
    ok: Your heirlooms are locked away.
    news: Ann is ready.
    Bob> story Mum hid the burnt turkey in the piano until Easter
    Bob> mark turkey piano Easter
    news: Bob is ready. If that's everyone, type: start
    Ann> start
    ok: Here we go.
    news: Ann has started the game.
    turn: Retell these 10 words in 3 to 6. Type: retell TEXT
      Mum hid the burnt turkey in the piano until Easter
    Bob> retell Grandpa traded our goat away
    Ann> retell Mum hid turkey in piano Easter
    ok: Passed on. That was your last.
    news: Every story is home.
    turn: For story 1 of 2, one of you type: next
    Ann> next
    reveal: Story 1 of 2, by Ann. Heirlooms: *Grandpa*, *goat*, *canoe*
      Key: *heirloom*   +invented   ^brought back   ~moved   --- lost here

      Ann  On Tuesday Grandpa traded our goat for a canoe
      Bob  Grandpa traded our goat away

      Ann  On  Tuesday *Grandpa* traded our *goat* for a   *canoe*
      Bob  --- ---     *Grandpa* traded our *goat* --- --- ---     +away

      Bob  lost: Tuesday, *canoe*
           invented: away
           scored: +1 kept *Grandpa* (word 1), +1 kept *goat* (word 4)
    turn: For story 2 of 2, one of you type: next
    Bob> next
    reveal: Story 2 of 2, by Bob. Heirlooms: *turkey*, *piano*, *Easter*
      Key: *heirloom*   +invented   ^brought back   ~moved   --- lost here

      Bob  Mum hid the burnt turkey in the piano until Easter
      Ann  Mum hid turkey in piano Easter

      Bob  Mum hid the burnt *turkey* in the *piano* until *Easter*
      Ann  Mum hid --- ---   *turkey* in --- *piano* ---   *Easter*

      Ann  lost: burnt, until
           scored: +1 kept *turkey* (word 3), +1 kept *piano* (word 5), +1 kept
           *Easter* (word 6)
    reveal: Final scores:
      1.  Ann  3
      2.  Bob  2
    turn: That's all. Type: show NUMBER, or: scores NAME, or to play again: host NAME

## Playing
| Type | To |
|-|-|
| `host NAME` | open a party, and get a code to read out |
| `join CODE NAME` | join it |
| `story TEXT` | tell a family story, in 7 to 100 words |
| `mark A B C` | secretly pick three of its words as heirlooms |
| `start` | start, once everyone is ready. Nobody can join after that |
| `retell TEXT` | retell the story that you've been handed, in about a third fewer words |
| `bed` | drop out, so that the stories are routed around you |
| `tuck NAME` | do that for someone who has disconnected, or kept you waiting three minutes. Before `start`, those only count while you're ready |
| `wake` | get up again, after going to bed or being tucked in during a game |
| `next` | reveal the next story to everyone, once they're all home |
| `show NUMBER` | see a revealed story again |
| `scores`, `scores NAME` | see the scores, or the word behind each of a player's points |
| `allow NUMBER WORD HEIRLOOM` | count a word as that heirloom, in one revealed story |
| `disallow NUMBER WORD` | take that ruling back |
| `rejoin CODE KEY` | get your seat back, with the key that you were given when you joined |
| `look`, `help`, `quit` | see who's doing what, list the commands, or hang up |

The host has no special powers, so anyone may `start`, `tuck` or `next`. There are no rounds or timers.
You have one story at a time, and aren't told whose it is. Words that are run together count as one, so
the game doesn't suit languages that are written without spaces, such as Chinese, Japanese or Thai.

### Points
You get 1 point for each heirloom in your retelling, however often you repeat it, or 3 if it had been
lost before the story reached you. Your own story scores you nothing. The scores count only the stories
that have been revealed, and a tie shares its place.

### Going to bed and getting up
Your place on a story's route is your *stop*. When you go to bed, each of your stops goes to another
player, or is skipped. When you get up, you get back what you can of the stops that you began with. One
that went to another player comes back until they're that story's next teller. One that was skipped goes
on the end of the story's route, if it isn't home and has words enough for one more teller. A story that
you'd already been sent doesn't come back.

### Close calls
"Goats" doesn't keep the heirloom "goat" alive, unless the family allows it. So a story's page ends with
any words that have been allowed, and those that came close:

    Allowed for *goat*: goats (Ann)
    Close to *canoe*: canoes
    To count one, Ann can type: allow 3 WORD HEIRLOOM

The story's author rules on those, or on any other retold word, even after the final scores. While
the author is away or in bed, the others may too, but they can't raise their own score or take back
the author's rulings. An allowed word is that heirloom in every version of the story, so it can also
turn a later teller's 3 into 1.

## Limits on a busy server
Each address gets 30 wrong party codes, and then one more every two seconds. Everyone behind one proxy
shares that limit, so one guesser there holds up the others' `join`, though never their `rejoin`.

A server that's nearly out of memory or connections keeps the rest for games that are under way.
There's no limit on connections per address, so strangers with enough seats in games of their own can
take the last places. A `rejoin` then gets `bye: The server is full.` until one is free.

While a player is more than 256 KiB behind in reading, commands that make news at their party wait
until they've read back down to that. That includes `join`, `rejoin` and `next`, but not `retell`. If
the player stops reading for five seconds meanwhile, they're disconnected. A player who reads very
slowly is kept, and may slow their own party's news. This slows down a flood, and an ordinary game never
meets it.

## The protocol
A command is one line of UTF-8, of up to 4,096 bytes. Each message from the server begins with a
tag, and its later lines are indented by two spaces. Messages can arrive at any time.

| Tag | Means |
|-|-|
| `hello:`, `bye:` | the connection has opened, or is about to close |
| `ok:`, `sorry:` | your command was carried out, or was sent back and changed nothing |
| `turn:` | the game is waiting for you |
| `news:`, `reveal:` | something happened at the party. To `bed`, `tuck`, `wake`, `next`, `show`, `allow` and `disallow`, this is the reply |

## What's proved, and what's only tested
A proof covers every possible game, and a test covers only the games that it plays. The proofs start
from text that's already split into words, and say nothing of a command that crashes. Splitting text
into words, comparing words and names, and wiring the proved parts together are only tested.

### Passing stories on
Proved:
- Each player's own story goes into the game, with three different words of it as heirlooms. `mark`
  takes any three such words.
- Nobody is on a route twice, counting its author, whoever goes to bed or gets up. At the start, no two
  routes have the same player in the same place.
- The game hands out only a story's latest version, and only to its next teller. Nobody else's
  retelling or bedtime swaps it while they're reading.
- A retelling is accepted exactly when it fits the limits in NOTES.md, and otherwise changes nothing.
  Some length always fits, and each version is shorter than the one before.
- The game can always finish. Until it does, someone who's awake has a story to retell. Each retelling
  leaves one fewer to come, and a bedtime adds none. Getting up can bring some back, but no story ever
  has more than four retellers.
- Whenever a command gives a connected player a new story, a `turn:` is written for them.

Only tested: that each retelling reaches the game unchanged, that a `turn:` is printed and delivered
rightly, and that a player who was away is told when they rejoin.

### Going to bed and getting up
Proved:
- No story waits for someone in bed, and going to bed loses no story or retelling.
- Someone who goes to bed with a story that they've been sent never gets it again.
- `wake` works for any sleeper while stories are out, and otherwise changes nothing. The sleeper's stops
  come back exactly as this page and NOTES.md say.
- Getting up takes no story from its next teller, changes nothing that was told, wakes nobody else and
  restarts nobody's three minutes. Its news is written for every connected player, with another `turn:`
  for just those whose range of words has changed.

Only tested: the records that those proofs go by, of who began with each stop and who was sent each
story. So is that each bedtime and `wake` reaches the game unchanged, that a sleeper's stop is offered to
the others at all, and who may `tuck`.

### Secrets
Proved:
- Until every story is home, nothing that the party writes for you depends on anyone's heirlooms, or on
  any version but the one that's yours to retell. That covers every command in a party, and every coming
  and going. Only a refused `mark` also depends on your own story, and others can tell whether your line
  was accepted.
- No connection has two seats in a party. That rule is checked on every `join` and `rejoin`.

Only tested: that the routes give no secret away, which the proof supposes, and that delivering the
messages doesn't either. So is that nobody is sent another's key, that the seats are shuffled, and that
no message gives the seating away in a game where nobody goes to bed.

A few things aren't secret. If you watch when each story arrives, and compare that with `look`, you can
work out who passed it to you. A `wake` can show whose story you have, and `look` can then show that a
story had too few words left for a skipped stop to come back.

### Points and the reveal
Proved, of whichever stories reach the reveal:
- Each heirloom in a retelling scores exactly once, and no other word scores. It's worth 3 if the
  version before lacked it, and otherwise 1. Nobody scores from a story that they didn't retell.
- `scores NAME` has a line for each word that scored, which begins with its points, and its total is
  their sum. The scoreboard has one row for each player, with that same total, and a tie shares its place.
- A chart has every word of every version, in order, and loses none where it's broken to fit the page.
  A word is marked as an heirloom, invented or brought back exactly when that's so.
- The lists under a chart have each lost, invented or brought back word once, and no other word. They
  leave out filler such as "the".

Only tested: that every story reaches the reveal, that its rulings are applied to its page and the
scores, and that only revealed stories count. So is which words line up or are marked as moved, and all
the rest of the printing, such as sorting the scoreboard and putting words beside the right names.

### Rulings on close calls
Proved:
- Setting aside who asks, a word can be allowed exactly when it was retold and is neither an heirloom
  nor allowed already, and the heirloom was marked.
- An allowed word counts as its heirloom in every version, and every other word as itself. A ruling
  changes nobody's words, no other ruling and no other story.
- Nobody else rules while the author is connected and out of bed, and only the author can take back the
  author's rulings.
- No ruling raises the score of the player who makes it or takes it back. That rule is checked on every
  call.
- Making a ruling and taking it straight back leaves the story's record exactly as it was.
- A ruling on a story that hasn't been revealed always gets the same refusal. No ruling's answer or
  scoreboard depends on what's in such a story.

Only tested: that those rules are told rightly who is connected, who is in bed and who typed what. So is
that no other ruling is refused, who hears the news, the lines that end a page, and that taking a ruling
back restores the pages and scores when others were made in between.

### A busy server
Proved:
- Adding a message to those that a client has yet to read loses none of them, and doesn't end the
  connection unless the message is a goodbye.
- In a lobby, the commands that a full server still takes from a player store no story or heirloom, and
  start no game.

Only tested: everything else about connections. That's reading commands, the rest of the lobby, keys,
players who act at once, the limits on parties and guesses, when a command waits or a slow reader is
dropped, and what happens as memory runs out.

## Where things are
`stet test` runs the tests, `stet test --scripts` adds the scripts, and `stet prove` checks the proofs,
which are the `claim` lines in the code. NOTES.md has the rules that must always hold and the finer
rules, and AGENTS.md says where each kind of test goes.

| In src/ | What it does |
|-|-|
| main.stet | starts the server |
| talk.stet | handles one connection |
| protocol.stet, refusal.stet | parse a line, and say why one is sent back |
| capacity.stet | decides what stops when memory or connections run short |
| guesses.stet | limits wrong party codes |
| hub.stet | holds all the parties, and delivers their messages |
| mail.stet, outbox.stet | hold the messages that a command wrote, and those that a client has yet to be sent |
| party.stet | runs one evening, with its parts in party/: lobby, seating, turns, bedtime, reveal and look |
| game.stet, routes.stet | keep all the stories of one game, and plan their routes |
| story.stet | keeps one story, with its versions, its heirlooms and its limits on words |
| words.stet | splits text into words, and compares them |
| showing.stet | runs the reveal, with its pages and scoreboards |
| hearing.stet | keeps the rulings on one story |
| scoring.stet | works out the points |
| alignment.stet, chart.stet | line a story's versions up, and draw them |
| party/privacy.stet, spoilers.stet | only prove that secrets are kept, and never run |

The scripts in test/ run the built server on real sockets.

| In test/ | What it does |
|-|-|
| run.stet | plays the largest games, in one of which 31 players keep going to bed and getting up |
| memory.stet | fills the memory, and checks that every game that has started can still be finished and ruled on |
| stalls.stet | checks that a player who reads gets the whole reveal, while the others stop reading |
| floods.stet | sends thousands of commands, or a whole reveal, at a player who reads 200 KB a second |
| crowds.stet | has a family finish while strangers fill the server, and checks who is let in |
| clients.stet, parties.stet | are the helpers, which start a server, connect to it and seat a party |

proofs/ holds the longer proofs that `stet prove` has saved.
