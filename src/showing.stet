// The reveal, in which the party goes through the finished stories together, one at a time.
part spoilers

import unicode
import ./chart
import ./hearing { Hearing }
import ./protocol { Motion }
import ./refusal { Refusal }
import ./scoring { Credit }
import ./story { Seat, Tale }
import ./words { Word }

// `names` has each seat's player, and `awake` the seats of those who weren't in bed at the end.
// Only the first `shown` stories count, so the scores spoil nothing.
pub type Showing { names: List<Text>, awake: List<Seat>, hearings: List<Hearing>, shown: Size = 0 }
  where shown <= hearings.size

pub fn Showing.new(names: [Text], awake: [Seat], tales: [Tale]) -> Showing {
  Showing { names: copy names, awake: copy awake, hearings: tales.map(tale => Hearing(tale)) }
}

pub fn Showing.is_over(self) -> Bool { @shown == @hearings.size }

// Whether two reveals have yet to begin, and have as many stories.
pub spec fn Showing.looks_like(self, other: Showing) -> Bool {
  @shown == 0 and other.shown == 0 and @hearings.size == other.hearings.size
}

// Reveals one more story, and returns its page.
pub fn Showing.advance(edit self) -> Text fails Refusal {
  if @is_over() { fail Refusal.all_revealed }
  @shown += 1
  @page(@shown)
}

// Stories are numbered from 1.
fn Showing.hearing(self, number: Int) -> read Hearing fails Refusal {
  if not 1 <= number <= @shown { fail Refusal.not_revealed }
  @hearings[number - 1]
}

pub fn Showing.page(self, number: Int) -> Text fails Refusal {
  hearing = @hearing(number)
  heirlooms = hearing.heirlooms()
  spellings = heirlooms.map(heirloom => "*{heirloom.text}*")
  ending = @allowed_lines(hearing, heirlooms) + @close_lines(hearing, heirlooms, number)
  notes = ending.map(line => chart.paragraph("", line)).join("")
  """
    Story {number} of {@hearings.size}, by {@names[hearing.author()]}. Heirlooms: {spellings.join(", ")}
    Key: {chart.legend}

    {chart.draw(hearing.as_ruled(), @names)}{if notes.is_empty() { "" } else { "\n" }}{notes}
    """
}

// A line for each heirloom that has words allowed for it.
fn Showing.allowed_lines(self, hearing: Hearing, heirlooms: [Word]) -> List<Text> {
  rulings = hearing.rulings()
  var lines = List<Text>()
  for heirloom in heirlooms {
    counted = rulings
      .filter(ruling => ruling.heirloom.key == heirloom.key)
      .map(ruling => "{ruling.word.text} ({@names[ruling.by]})")
    if not counted.is_empty() {
      lines.push("Allowed for *{heirloom.text}*: {counted.join(", ")}")
    }
  }

  lines
}

// A line for each heirloom that has near misses, and then how to count one.
fn Showing.close_lines(self, hearing: Hearing, heirlooms: [Word], number: Int) -> List<Text> {
  var lines = List<Text>()
  for heirloom in heirlooms {
    misses = hearing.close_to(heirloom).map(word => word.text)
    if not misses.is_empty() {
      lines.push("Close to *{heirloom.text}*: {misses.join(", ")}")
    }
  }

  if not lines.is_empty() {
    lines.push("To count one, {@names[hearing.author()]} can type: allow {number} WORD HEIRLOOM")
  }

  lines
}

pub fn Showing.prompt(self) -> Text {
  if @is_over() {
    "That's all. Type: show NUMBER, or: scores NAME, or to play again: host NAME"
  } else {
    "For story {@shown + 1} of {@hearings.size}, one of you type: next"
  }
}

// ## Rulings

// Makes a ruling or takes one back, and returns the news of it. `connected` says of each seat
// whether its player is connected.
pub fn Showing.rule(edit self, seat: Seat, motion: Motion, connected: [Bool]) -> Text
    fails Refusal {
  // **No ruling raises the score of whoever makes it or takes it back.**
  claim @score(seat) <= (old self).score(seat)

  // **It changes nobody's words and no other story,** and a refused one changes nothing.
  claim identical(self, Showing { ..old self, hearings: @hearings })
  claim @hearings.size == old @hearings.size and every at, before in old @hearings {
    @hearings[at].tale == before.tale
      and (@hearings[at] == before or (succeeds and at == motion.number - 1))
  }

  // **A story that hasn't been revealed gets one refusal,** whatever it holds and whoever asks.
  claim if not 1 <= motion.number <= @shown { fails :not_revealed }

  // **Nobody else rules while the author is there to.**
  claim if succeeds {
    teller = @hearings[motion.number - 1].tale.tellers[0]
    seat == teller or not connected[teller] or not @awake.has(teller)
  }

  var hearing = copy @hearing(motion.number)
  author = hearing.author()
  if seat != author and connected[author] and @awake.has(author) {
    fail Refusal.author_is_here(@names[author])
  }

  deed = match (motion.verb, motion.terms) {
    (:allow, [word, heirloom]) => {
      made = hearing.allow(one_word(word), one_word(heirloom), seat)
      "allows \"{made.word.text}\" for *{made.heirloom.text}*"
    }
    (:disallow, [word]) => "takes back \"{hearing.disallow(one_word(word), seat).word.text}\""
    else => fail Refusal.bad_ruling
  }

  var ruled = self
  ruled.hearings[motion.number - 1] = hearing
  if ruled.score(seat) > @score(seat) { fail Refusal.raises_own_score }
  self = ruled
  "{@names[seat]} {deed} in story {motion.number}."
}

fn one_word(text: Str) -> Word fails Refusal {
  [word] = words.split(text) else fail Refusal.not_one_word(text)
  word
}

// ## Scores

// The revealed stories, as the family has ruled on them.
fn Showing.tales(self) -> List<Tale> { @hearings[..@shown].map(hearing => hearing.as_ruled()) }

// The lines of a player's ledger so far.
fn Showing.credits(self, seat: Seat) -> List<Credit> { scoring.credits(@tales(), seat) }

fn Showing.score(self, seat: Seat) -> Int {
  claim result == @credits(seat).sum(credit => credit.award.feat.points)

  scoring.score(@tales(), seat)
}

// One row of the scoreboard.
data Standing { place: Int, seat: Seat, points: Int }

fn Showing.standings(self) -> List<Standing> {
  // **Everyone has one row, and their total is the sum of the lines in their ledger.**
  claim is_permutation(result.map(row => Int(row.seat)), range_list(0, @names.size))
  claim every row in result {
    row.points == @credits(row.seat).sum(credit => credit.award.feat.points)
  }

  // Nobody is placed behind someone with fewer points, and a tie shares its place.
  claim every row in result {
    row.place == 1 + result.count(other => other.points > row.points)
  }

  tales = @tales()
  scores = List.filled_by(@names.size, seat => scoring.score(tales, seat))
  rows = List.filled_by(@names.size, seat => Standing {
    place: 1 + scores.count(score => score > scores[seat]),
    seat,
    points: scores[seat],
  })

  rows.sorted_by(row => (row.place, @names[row.seat][..]))
}

pub fn Showing.scoreboard(self) -> Text {
  rows: List<List<Text>> =
    @standings().map(row => ["{row.place}.", @names[row.seat], "{row.points}"])
  title = if @is_over() {
    "Final scores"
  } else {
    "Scores after {@shown.with_noun("story", "stories")}"
  }

  "{title}:\n{unicode.format_table(rows, [:right, :left, :right])}"
}

// Lists the word behind each of a player's points.
pub fn Showing.ledger(self, seat: Seat) -> Text {
  // **The total at the top is the sum of the lines below it.**
  spec total = @credits(seat).sum(credit => credit.award.feat.points)
  claim result
    == @names[seat]
      + " has "
      + decimal_with_commas(total)
      + (if total == 1 { " point." } else { " points." })
      + @credits(seat).flat_map(credit => @ledger_line(credit).bytes)

  var text = "{@names[seat]} has {@score(seat).with_noun("point", "points")}."
  for credit in @credits(seat) { text.add(@ledger_line(credit)) }
  text
}

fn Showing.ledger_line(self, credit: Credit) -> Text {
  // A line begins with the points that it adds.
  claim result.starts_with("\n+{credit.award.feat.points} ")

  tale = @hearings[credit.story].tale
  author = @names[tale.tellers[0]]
  "\n{chart.describe(tale, credit.award)} in story {credit.story + 1}, by {author}"
}
