# Notes

## Open questions
SPEC.md is a short brief. These are the guesses that the owner is likeliest to want changed.
- **How much shorter is a retelling?** A third shorter than the version received.
- **Does everyone retell every story?** Only in a party of up to five. A story has four retellers at
  most, since little is left of it after that.
- **When is an heirloom alive?** When the same word is there, whatever its case, accents or `'s`.
  "Goats" doesn't keep "goat" alive, and nor does a synonym.
- **Can someone get out of bed?** They can watch the reveal, but they retell no more in that game.
- **Should a game outlive the server?** It doesn't. Nothing is written to disk.

## Rules that must always hold
1. I never retell my own story, and never get the same story twice, whoever goes to bed.
2. Until the reveal, I see only the version just before mine, and nobody's heirlooms.
3. Each of my points is for a particular word in one of my retellings, and I get every point that
   I've earned.
4. A retelling has fewer words than the version before it. An overlong one is sent back, and I can
   try again.
5. When someone goes to bed, the game can still finish, and nothing that was told in it is lost.
6. The reveal shows every word of every version, and blames the right relative for each change.
