# Family Story Whispers

A party game server that passes stories between players with fewer words allowed each time, then
traces which relative lost or invented each detail. It's for 2 to 32 players.

    stet build
    tmp/main --listen 127.0.0.1:7777

Each player connects with a plain TCP client, as in `nc 127.0.0.1 7777`. To play across the house,
listen on `0.0.0.0:7777`. Nothing is encrypted, and games are kept only in memory.

## Playing
| Type | To |
|-|-|
| `host NAME` | open a party, and get a code to read out |
| `join CODE NAME` | join it |
| `story TEXT` | tell a family story, in 7 to 100 words |
| `mark A B C` | secretly pick three of its words as heirlooms |
| `start` | start, once everyone is ready |
| `retell TEXT` | retell the story that you've been handed, in about a third fewer words |
| `bed` | drop out, so that the stories are routed around you |
| `tuck NAME` | do that for someone who has disconnected, or kept you waiting three minutes |
| `next` | reveal the next story to everyone, once they're all home |
| `show NUMBER` | see a revealed story again |
| `scores`, `scores NAME` | see the scores, or the word behind each of a player's points |
| `rejoin CODE KEY` | get your seat back, with the key that you were given when you joined |
| `look`, `help`, `quit` | see who's doing what, list the commands, or hang up |

You get 1 point for each heirloom in your retelling, or 3 if it had been lost before the story
reached you. Here's part of a reveal:

    Ann      On *Tuesday* Grandpa   traded our              *goat* for a
    Bob                   Grandpa   ---    --- +swapped ~a  *goat* ---
    Zoë                   Grandpa's            ---      --- *goat*

    Ann               *canoe*
    Bob               ---      ~on ~*Tuesday*
    Zoë      +paddled ^*canoe* --- ---

    Zoë      lost: swapped, *Tuesday*
             invented: paddled
             brought back: *canoe*
             scored: +1 kept *goat* (word 2), +3 restored *canoe* (word 4)

## The protocol
A command is one line of UTF-8, of up to 4,096 bytes. Each message from the server begins with a
tag, and its later lines are indented by two spaces. Messages can arrive at any time.

| Tag | Means |
|-|-|
| `hello:`, `bye:` | the connection has opened, or is about to close |
| `ok:`, `sorry:` | your command was carried out, or was sent back and changed nothing |
| `turn:` | the game is waiting for you |
| `news:`, `reveal:` | something happened at the party. To `bed`, `tuck`, `next` and `show`, this is the reply |

## What's proved
These are about the rules in story.stet, routes.stet, game.stet, scoring.stet and alignment.stet.
- No route has anyone on it twice, counting the author, even after repairs. As planned, any two
  routes differ at every stop.
- Until every story is home, the game gives out only a story's latest version, and only for the
  player who retells it next.
- A retelling is accepted exactly when it fits its limits, and otherwise changes nothing. Some length
  always fits, and each version has fewer words than the one before.
- No story waits for someone in bed, and going to bed loses no story or retelling.
- Each award is for one heirloom word in one retelling, each heirloom in a retelling gets exactly one,
  and it's a "restored" one exactly when the version before lacked that word. Nobody gets an award
  from a story that they didn't retell.
- A word counts as lost, invented or brought back exactly when the versions say so.

## What's only tested
Splitting text into words and comparing them, what each award is worth and adding them up, the
columns and drawing of the reveal, and that a story isn't swapped while you're reading it. So is all
that happens on a connection: that each message goes to the right player, the lobby, `tuck`,
`rejoin`, players acting at once, and the quotas on parties. test/run.stet plays the largest games
through the built server.

Two safeguards have no test: the limit on guessing party codes, which only applies to public
addresses, and refusing new games when memory is short.

## Where things are
In src/, talk.stet handles a connection, protocol.stet parses its lines, and hub.stet holds the
parties and delivers their mail. party.stet runs one evening, game.stet its stories, and showing.stet
and chart.stet its reveal. NOTES.md has the finer rules.
