// The reveal, in which the party goes through the finished stories together, one at a time.
import unicode
import ./chart
import ./refusal { Refusal }
import ./scoring
import ./story { Seat, Tale }

// `names` has each seat's player. Only the first `shown` tales count, so the scores spoil nothing.
pub type Showing { names: List<Text>, tales: List<Tale>, shown: Size = 0 } where shown <= tales.size

pub fn Showing.new(names: [Text], tales: [Tale]) -> Showing {
  Showing { names: copy names, tales: copy tales }
}

pub fn Showing.is_over(self) -> Bool { @shown == @tales.size }

// Reveals one more story, and returns its page.
pub fn Showing.advance(edit self) -> Text fails Refusal {
  if @is_over() { fail Refusal.all_revealed }
  @shown += 1
  @page(@shown)
}

// Stories are numbered from 1.
pub fn Showing.page(self, number: Int) -> Text fails Refusal {
  if not 1 <= number <= @shown { fail Refusal.not_revealed }
  tale = @tales[number - 1]
  heirlooms = tale.tellings[0].words.filter(word => tale.heirlooms.has(word.key))
  spellings = heirlooms.group_by(word => word.key).map((_, words) => "*{words[0].text}*")
  """
    Story {number} of {@tales.size}, by {@names[tale.tellers[0]]}. Heirlooms: {spellings.join(", ")}
    Key: {chart.legend}

    {chart.draw(tale, @names)}
    """
}

pub fn Showing.prompt(self) -> Text {
  if @is_over() {
    "That's all. Type: show NUMBER, or: scores NAME, or to play again: host NAME"
  } else {
    "For story {@shown + 1} of {@tales.size}, one of you type: next"
  }
}

pub fn Showing.scoreboard(self) -> Text {
  scores = List.filled_by(@names.size, seat => scoring.score(@tales[..@shown], seat))
  ranking =
    List.filled_by(@names.size, seat => seat).sorted_by(seat => (-scores[seat], @names[seat][..]))
  var rows = List<List<Text>>()
  for seat in ranking {
    place = 1 + scores.count(score => score > scores[seat])
    rows.push(["{place}.", @names[seat], "{scores[seat]}"])
  }

  title = if @is_over() {
    "Final scores"
  } else {
    "Scores after {@shown.with_noun("story", "stories")}"
  }

  "{title}:\n{unicode.format_table(rows, [:right, :left, :right])}"
}

// Lists the word behind each of a player's points.
pub fn Showing.ledger(self, seat: Seat) -> Text {
  var text =
    "{@names[seat]} has {scoring.score(@tales[..@shown], seat).with_noun("point", "points")}."
  for index, tale in @tales[..@shown] {
    for award in scoring.awards_for(tale, seat) {
      text.add("\n{chart.describe(tale, award)} in story {index + 1}, by {@names[tale.tellers[0]]}")
    }
  }

  text
}
