# Reviews

## 2027-01-07, at 1227a6a
All of this was tried on the built server, over TCP.

- 900 random games of 2 to 9 players, with 3,813 wakings, bedtimes, tucks, hang-ups and 6,558 rulings.
  The stories handed out, the revealed versions, the scores and the ledgers all matched a model that
  went only by what was typed. No game got stuck.
- Six games of 32 players with 4 KB stories in awkward scripts. Each took under 5 s, reveal and all.
- The three minutes by the real clock, in a lobby and across a `wake` and a `rejoin`.
- About 60 pairs of spellings, odd names, lines at the size limit, bad UTF-8, guessing codes, and floods
  of commands.

### Bugs, worst first
**1. A player can get a connected rival cut off, tuck them in at once, and take their story.**
- Input: Ann, Bob and Cy each tell `word0 word1 … word99`, and start. Cy retells his first story, and
  then sends `bed` and `wake` 2,000 times each, in one write of 18 KB. The others read all the while, at
  1 MB a second. Cy then types `tuck` for whoever held the story that was coming to him, say Bob.
- Right: Bob stays connected and keeps his story, and the `tuck` is refused. He has kept nobody waiting
  (rule 8), and getting up mustn't cost a holder their story (rule 13). The 256 KiB limit is in NOTES.md,
  but it shouldn't be a way for one player to throw out another who is reading.
- Seen: after 0.4 s Bob gets `bye: You fell too far behind.` The `tuck` works, and Cy is handed Bob's
  story. Bob can rejoin and `wake`, but that story and its points never come back to him. Stories of 12
  words do too, with 50,000 of each command. A reader at full loopback speed wasn't cut off.
- Other commands do the same to a reader at 200 KB a second. In a lobby, 30,000 pairs of
  `story a b c d e f g` and `mark a b c` cut off a guest who was connected and ready. `tuck` then removed
  her, story and all, which NOTES.md says can't be done. In a reveal, 20,000 pairs of `allow` and
  `disallow` cut off the other player.

**2. A chart says that a teller moved a word that they left where it was.**
- Input: three play. The story is `My grandmother sold the goat at the fair last year`, marked
  `grandmother goat fair`. Bob retells it as `A lady sold the goat yesterday`, and Ann retells that as
  `A grandmother sold goat`.
- Right: Ann's `A` has no mark. It's the first word in both retellings, there's one copy of it, and she
  changed the order of nothing that she was given. Rule 6 says that the reveal blames rightly.
- Seen: it's marked `~A`, as moved. `Ma sold the goat last year` and then `Ma grandmother sold goat`
  gives `~Ma`. Scores aren't affected.

      Cy   My     *grandmother*           sold the *goat* at  the *fair* last year
      Bob  ---    ---            +A +lady sold the *goat* ---     ---    ---  ---
      Ann      ~A ^*grandmother*    ---   sold --- *goat*

**3. An invisible word joiner or soft hyphen splits a word in two, and its heirloom is lost.**
- Input: the story is `On Tuesday Grandpa traded our goat for a canoe`, marked `Grandpa goat canoe`.
  Bob types `retell Grandpa traded goat canoe`, with U+2060 WORD JOINER between `Grand` and `pa`. A soft
  hyphen (U+00AD), which comes with text pasted from the web, does the same.
- Right: four words, and 3 points. NOTES.md says "Invisible joiners and selectors don't change a word",
  and with U+200D in that place it doesn't.
- Seen: 2 points, with `lost: Tuesday, *Grandpa*, our` and `invented: Grand, pa`, under a retelling that
  shows "Grandpa". The six words `Grandpa traded our goat for canoe` are sent back as seven.

**4. Some names can't be typed on another keyboard.**
- Input: `Nguyễn-Thị-Phương` (17 letters) joins and hangs up. The host types `tuck` and that name, with
  each accent as a character of its own. Or `ʻIolani` (with U+02BB) does, and the host types
  `tuck 'Iolani` or `tuck ‘Iolani`.
- Right: they're tucked in. NOTES.md says that a name is the same "with any kind of apostrophe, and
  whether a letter and its accent come as one character or two".
- Seen: `sorry: A name is one word of up to 20 letters, digits, hyphens and apostrophes.` `host` refuses
  those spellings too, though the first ones were taken by `join`.

### For the owner to decide
These follow README.md or NOTES.md, and each could hurt a player.
- **A dropped phone usually costs a story for good.** Anyone may tuck in a player the moment that they
  disconnect, and the story that they held never comes back. With two players, Cy rejoins, types `wake`
  and is `done`, with no chance to score. This is the open question in NOTES.md.
- **Once an author has left, the others can change who won.** After four players tied on 3, Ann quit.
  Bob allowed "pig" for *goat* in her story, which left him on 3, put Cy on 4 and dropped Dot to 1.
- **`wake` gives a little away.** With three players, whoever is sent their `turn:` again learns that the
  story isn't the sleeper's, and so whose it is. `look` then also shows whether a story was too short.
- **Running words together gets round the limit.** `OnTuesdayGrandpaTradedOur goat ForA canoe AndA hat`
  passes on all 12 words of a story as 6.
- **One address can close a small server to new games.** With a 256 MB limit, it started 40 games of 32
  players and hung up. `host` from another address was then refused for lack of room, and by NOTES.md
  those games are kept for a day.
- **A guesser holds up everyone at their address.** Once the wrong codes were used up, a `join` with the
  right code was refused too.

## 2027-01-07, second review, at c419f97
The code is the same as above, so those bugs stand. This looked elsewhere, on the built server over TCP.

- Servers with 40 to 256 MB, filled with stories, marks, idle strangers and slow readers, while another
  family played. Both bugs below need a server that's short of memory.
- 1,614 pages with random rulings. Their allowed and close words all matched a model of NOTES.md.
- 60 games of 8 in which everyone retold, slept, woke, tucked and rejoined at once, and two keys were
  each used by two clients. All reached the end of their reveal, with no panic.
- A retelling cut short by a hang-up, a half-closed socket, stories that look like the protocol or HTTP,
  a shutdown during a game, the limits of 50 and 1,000 parties, and 36 pairs of spellings in many scripts.

### Bugs, worst first
**1. Marking heirlooms on a full server locks everyone out, even players with their own key.**
- Input: run with `STET_MEMORY=256M`. Ann, Bob and Cy start a game, and Cy hangs up. Strangers then fill
  lobbies of 32 until the server has no room, which takes about 11,500 guests from eight addresses, and
  five seconds. Each tells `story A B C d e f g`, where A, B and C are three different words of 1,351
  letters, and hangs up. Then each rejoins, types `mark A B C` and hangs up. Cy types his `rejoin`.
- Right: Cy is welcomed back. README.md says "Your own `rejoin` always works", and NOTES.md says that
  16 MB is left for the games that are under way.
- Seen: about 6,500 marks are accepted. From then on every new connection is reset, and the server logs
  `Panic … "the shared state can't grow, because the process is near its memory limit"` for each. Cy
  still couldn't get in two minutes after the strangers had gone, and Ann could tuck him in. Players who
  stayed connected could finish. A restart would lose every game, and the lobbies are kept for a day.
- With `128M` and words of 450 U+095B, three addresses are enough. It didn't happen at `40M`, which is
  the limit that test/memory.stet uses.

**2. A player who reads everything at once is cut off for falling behind, because others read slowly.**
- Input: run with `STET_MEMORY=40M`. A family of five with 12-word stories reaches its reveal. So do two
  other parties of 32, with the 200 KB pages of `reveal_despite` in test/memory.stet. Those 64 players
  each send `show 1` 50 times, and read at 50 or 100 KB a second through a 16 KB receive buffer. Every
  four seconds, Ann in the family types `next`, and Bob types `scores` just after her. Both read all the
  while, at full speed.
- Right: their commands may wait, but they stay connected and get every page. That's rule 7. NOTES.md
  only lets the server drop a client that "reads none of its mail for two seconds", and they had read
  every byte that they'd been sent.
- Seen: in two runs of three, within 26 s, Bob got `bye: You fell too far behind.` in place of a page of
  the reveal. In one of them Ann did too.
- It needs no slow readers once the server is as full as in bug 1. There, Ann's `next` and Bob's `scores`
  at the same moment got Bob cut off two seconds later, in all three runs.

### For the owner to decide
None of these is plainly against README.md or NOTES.md, but each could hurt a player.
- **A `retell` that's sent twice is taken for the next story,** if one is waiting and the length fits.
  The player hasn't read that story, and can't take the retelling back.
- **An unwanted guest can hold up a lobby for good.** Typing `mark` and then `story` restarts their three
  minutes. After 190 s with one such pair, both `tuck` and `start` were still refused.
- **Empty parties use up the quotas.** `host` and then `bed`, 50 times, gets an address "Try again
  tomorrow". Twenty addresses doing so closed a server with plenty of memory to all new parties.
- **Ignoring accents and currency signs gives points for other words.** `far paid £5 for the house` kept
  all three of the heirlooms `får` (sheep), `$5` and `thé` (tea). No ruling can take such a point away.
- **Some ordinary text and names are refused or not matched.** A Hebrew story with a right-to-left mark
  (U+200F) is sent back for "control characters", which its teller can't see. Persian and Sinhala names
  that are spelled with U+200C or U+200D are refused. `tuck ipek` doesn't find `İpek`, and both can join.
