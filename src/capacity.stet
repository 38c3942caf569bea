// The server's policy for when memory or connections run short. It keeps a reserve of memory, so
// that games which are under way can always finish, and the less that a thing matters to them, the
// sooner it has to stop. As free memory falls below each of these, in this order:
//
//   16 MB, and 128 KB a player   new data is refused
//   12 MB                        a party with unread mail waits, and a stalled client is dropped
//    8 MB                        `show` waits, even at a party that has read all of its mail
//    4 MB                        every command waits
//
// Newcomers are weighed apart from those, against the connections that are open already.
import shared_state
import server/config
import ./hub { Shared }
import ./mail { SessionId }
import ./protocol { Request, max_line_size }
import ./story

// What games are left with, for drawing charts and for mail that hasn't been read.
const game_reserve = 16 << 20

// They're also left this much for each of their players. A retelling is kept as its line, its words
// and their keys, which together take less than eight times the line.
const player_reserve = story.max_retellers * 8 * max_line_size

// The part of `game_reserve` that unread mail mustn't take.
const working_reserve = 12 << 20

// About what a connection holds between lines. Newcomers have to leave this much free for each one
// that's open, so that they can't take more than half of the room that's kept for games.
const session_reserve = 20 << 10

// What memory may be wanted for. A party has caught up if it has been sent all of its mail.
type Need =
  | new_data(players_in_games: Int)
  | more_mail
  | show_when_caught_up
  | mail_when_caught_up
  | newcomer(sessions: Size)

// A party that has caught up may use some of the working reserve, or slow readers elsewhere would
// take each byte as it came free. `show` may use less, since it can be repeated.
fn must_leave_free(need: Need) -> Int {
  match need {
    :new_data(players_in_games) => game_reserve + players_in_games * player_reserve
    :more_mail => working_reserve
    :show_when_caught_up => working_reserve * 2 / 3
    :mail_when_caught_up => working_reserve / 3
    :newcomer(sessions) => sessions * session_reserve
  }
}

fn has_room_for(need: Need) -> Bool { config.has_memory_for_growth(must_leave_free(need)) }

// Whether more data would still leave room for every game that's under way to finish.
pub fn has_room_for_new_data() -> Bool {
  has_room_for(:new_data(shared_state.read(Shared, state => state.players_in_games())))
}

// While this holds, a client that stalls is dropped, however little it has left to read.
pub fn is_short_of_room_for_mail() -> Bool { not has_room_for(:more_mail) }

// Any request adds mail, and clients that each stay under their limit can still fill the memory
// between them. Then requests wait for that mail to be read or abandoned, if there is any.
pub fn must_wait_for_room(id: SessionId, request: Request) -> Bool {
  if not is_short_of_room_for_mail() { return false }
  has_unread_mail = shared_state.read(Shared, state => state.is_keeping_mail_for(id, request))
  not has_room_for(mail_need(has_unread_mail, request is :play(:show(_))))
    and shared_state.read(Shared, state => state.is_keeping_mail())
}

table mail_need(has_unread_mail: Bool, is_show: Bool) -> Need {
  true  | _     => :more_mail
  false | true  => :show_when_caught_up
  false | false => :mail_when_caught_up
}

// A crowded server keeps its last connections for players who are coming back to a game.
pub fn is_crowded(max_connections: Int) -> Bool {
  sessions = shared_state.read(Shared, state => state.session_count())
  sessions >= max_connections * 7 / 8 or not has_room_for(:newcomer(sessions))
}
