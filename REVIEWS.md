# Reviews

## 2027-01-07, at 1227a6a
All of this was tried on the built server, over TCP.

- 900 random games of 2 to 9 players, with 3,813 wakings, bedtimes, tucks, hang-ups and 6,558 rulings.
  The stories handed out, the revealed versions, the scores and the ledgers all matched a model that
  went only by what was typed. No game got stuck.
- Six games of 32 players with 4 KB stories in awkward scripts. Each took under 5 s, reveal and all.
- The three minutes by the real clock, in a lobby and across a `wake` and a `rejoin`.
- About 60 pairs of spellings, odd names, lines at the size limit, bad UTF-8, guessing codes, and floods
  of commands.

### Bugs, worst first
**1. A player can get a connected rival cut off, tuck them in at once, and take their story.**
- Input: Ann, Bob and Cy each tell `word0 word1 … word99`, and start. Cy retells his first story, and
  then sends `bed` and `wake` 2,000 times each, in one write of 18 KB. The others read all the while, at
  1 MB a second. Cy then types `tuck` for whoever held the story that was coming to him, say Bob.
- Right: Bob stays connected and keeps his story, and the `tuck` is refused. He has kept nobody waiting
  (rule 8), and getting up mustn't cost a holder their story (rule 13). The 256 KiB limit is in NOTES.md,
  but it shouldn't be a way for one player to throw out another who is reading.
- Seen: after 0.4 s Bob gets `bye: You fell too far behind.` The `tuck` works, and Cy is handed Bob's
  story. Bob can rejoin and `wake`, but that story and its points never come back to him. Stories of 12
  words do too, with 50,000 of each command. A reader at full loopback speed wasn't cut off.
- Other commands do the same to a reader at 200 KB a second. In a lobby, 30,000 pairs of
  `story a b c d e f g` and `mark a b c` cut off a guest who was connected and ready. `tuck` then removed
  her, story and all, which NOTES.md says can't be done. In a reveal, 20,000 pairs of `allow` and
  `disallow` cut off the other player.

**2. A chart says that a teller moved a word that they left where it was.**
- Input: three play. The story is `My grandmother sold the goat at the fair last year`, marked
  `grandmother goat fair`. Bob retells it as `A lady sold the goat yesterday`, and Ann retells that as
  `A grandmother sold goat`.
- Right: Ann's `A` has no mark. It's the first word in both retellings, there's one copy of it, and she
  changed the order of nothing that she was given. Rule 6 says that the reveal blames rightly.
- Seen: it's marked `~A`, as moved. `Ma sold the goat last year` and then `Ma grandmother sold goat`
  gives `~Ma`. Scores aren't affected.

      Cy   My     *grandmother*           sold the *goat* at  the *fair* last year
      Bob  ---    ---            +A +lady sold the *goat* ---     ---    ---  ---
      Ann      ~A ^*grandmother*    ---   sold --- *goat*

**3. An invisible word joiner or soft hyphen splits a word in two, and its heirloom is lost.**
- Input: the story is `On Tuesday Grandpa traded our goat for a canoe`, marked `Grandpa goat canoe`.
  Bob types `retell Grandpa traded goat canoe`, with U+2060 WORD JOINER between `Grand` and `pa`. A soft
  hyphen (U+00AD), which comes with text pasted from the web, does the same.
- Right: four words, and 3 points. NOTES.md says "Invisible joiners and selectors don't change a word",
  and with U+200D in that place it doesn't.
- Seen: 2 points, with `lost: Tuesday, *Grandpa*, our` and `invented: Grand, pa`, under a retelling that
  shows "Grandpa". The six words `Grandpa traded our goat for canoe` are sent back as seven.

**4. Some names can't be typed on another keyboard.**
- Input: `Nguyễn-Thị-Phương` (17 letters) joins and hangs up. The host types `tuck` and that name, with
  each accent as a character of its own. Or `ʻIolani` (with U+02BB) does, and the host types
  `tuck 'Iolani` or `tuck ‘Iolani`.
- Right: they're tucked in. NOTES.md says that a name is the same "with any kind of apostrophe, and
  whether a letter and its accent come as one character or two".
- Seen: `sorry: A name is one word of up to 20 letters, digits, hyphens and apostrophes.` `host` refuses
  those spellings too, though the first ones were taken by `join`.

### For the owner to decide
These follow README.md or NOTES.md, and each could hurt a player.
- **A dropped phone usually costs a story for good.** Anyone may tuck in a player the moment that they
  disconnect, and the story that they held never comes back. With two players, Cy rejoins, types `wake`
  and is `done`, with no chance to score. This is the open question in NOTES.md.
- **Once an author has left, the others can change who won.** After four players tied on 3, Ann quit.
  Bob allowed "pig" for *goat* in her story, which left him on 3, put Cy on 4 and dropped Dot to 1.
- **`wake` gives a little away.** With three players, whoever is sent their `turn:` again learns that the
  story isn't the sleeper's, and so whose it is. `look` then also shows whether a story was too short.
- **Running words together gets round the limit.** `OnTuesdayGrandpaTradedOur goat ForA canoe AndA hat`
  passes on all 12 words of a story as 6.
- **One address can close a small server to new games.** With a 256 MB limit, it started 40 games of 32
  players and hung up. `host` from another address was then refused for lack of room, and by NOTES.md
  those games are kept for a day.
- **A guesser holds up everyone at their address.** Once the wrong codes were used up, a `join` with the
  right code was refused too.
