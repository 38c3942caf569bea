// The reveal, in which the party goes through the finished stories together, one at a time.
import unicode
import ./chart
import ./refusal { Refusal }
import ./scoring { Credit }
import ./story { Seat, Tale }

// `names` has each seat's player. Only the first `shown` tales count, so the scores spoil nothing.
pub type Showing { names: List<Text>, tales: List<Tale>, shown: Size = 0 } where shown <= tales.size

pub fn Showing.new(names: [Text], tales: [Tale]) -> Showing {
  Showing { names: copy names, tales: copy tales }
}

pub fn Showing.is_over(self) -> Bool { @shown == @tales.size }

// Whether two reveals have yet to begin, and have as many stories.
pub spec fn Showing.looks_like(self, other: Showing) -> Bool {
  @shown == 0 and other.shown == 0 and @tales.size == other.tales.size
}

// Reveals one more story, and returns its page.
pub fn Showing.advance(edit self) -> Text fails Refusal {
  if @is_over() { fail Refusal.all_revealed }
  @shown += 1
  @page(@shown)
}

// Stories are numbered from 1.
pub fn Showing.page(self, number: Int) -> Text fails Refusal {
  if not 1 <= number <= @shown { fail Refusal.not_revealed }
  tale = @tales[number - 1]
  heirlooms = tale.tellings[0].words.filter(word => tale.heirlooms.has(word.key))
  spellings = heirlooms.group_by(word => word.key).map((_, words) => "*{words[0].text}*")
  """
    Story {number} of {@tales.size}, by {@names[tale.tellers[0]]}. Heirlooms: {spellings.join(", ")}
    Key: {chart.legend}

    {chart.draw(tale, @names)}
    """
}

pub fn Showing.prompt(self) -> Text {
  if @is_over() {
    "That's all. Type: show NUMBER, or: scores NAME, or to play again: host NAME"
  } else {
    "For story {@shown + 1} of {@tales.size}, one of you type: next"
  }
}

// ## Scores

// The lines of a player's ledger so far.
fn Showing.credits(self, seat: Seat) -> List<Credit> { scoring.credits(@tales[..@shown], seat) }

// One row of the scoreboard.
data Standing { place: Int, seat: Seat, points: Int }

fn Showing.standings(self) -> List<Standing> {
  // **Everyone has one row, and their total is the sum of the lines in their ledger.**
  claim is_permutation(result.map(row => Int(row.seat)), range_list(0, @names.size))
  claim every row in result {
    row.points == @credits(row.seat).sum(credit => credit.award.feat.points)
  }

  // Nobody is placed behind someone with fewer points, and a tie shares its place.
  claim every row in result {
    row.place == 1 + result.count(other => other.points > row.points)
  }

  scores = List.filled_by(@names.size, seat => scoring.score(@tales[..@shown], seat))
  rows = List.filled_by(@names.size, seat => Standing {
    place: 1 + scores.count(score => score > scores[seat]),
    seat,
    points: scores[seat],
  })

  rows.sorted_by(row => (row.place, @names[row.seat][..]))
}

pub fn Showing.scoreboard(self) -> Text {
  rows: List<List<Text>> =
    @standings().map(row => ["{row.place}.", @names[row.seat], "{row.points}"])
  title = if @is_over() {
    "Final scores"
  } else {
    "Scores after {@shown.with_noun("story", "stories")}"
  }

  "{title}:\n{unicode.format_table(rows, [:right, :left, :right])}"
}

// Lists the word behind each of a player's points.
pub fn Showing.ledger(self, seat: Seat) -> Text {
  // **The total at the top is the sum of the lines below it.**
  spec total = @credits(seat).sum(credit => credit.award.feat.points)
  claim result
    == @names[seat]
      + " has "
      + decimal_with_commas(total)
      + (if total == 1 { " point." } else { " points." })
      + @credits(seat).flat_map(credit => @ledger_line(credit).bytes)

  var text =
    "{@names[seat]} has {scoring.score(@tales[..@shown], seat).with_noun("point", "points")}."
  for credit in @credits(seat) { text.add(@ledger_line(credit)) }
  text
}

fn Showing.ledger_line(self, credit: Credit) -> Text {
  // A line begins with the points that it adds.
  claim result.starts_with("\n+{credit.award.feat.points} ")

  tale = @tales[credit.story]
  author = @names[tale.tellers[0]]
  "\n{chart.describe(tale, credit.award)} in story {credit.story + 1}, by {author}"
}
