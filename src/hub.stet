// The state that all connections share. A change runs on a draft, so if it's refused or panics, the
// state stays as it was and the other connections carry on.
import shared_state { SharedState, Table, Visitor }
import ./party { Party }
import ./refusal { Refusal }

const max_parties = 1000

// A code is read aloud. It has no vowels, so that it spells nothing.
const code_letters = "BCDFGHJKLMNPQRSTVWXZ"
const code_size = 6

pub shared port Shared = SharedState<Hub>

pub type Hub { parties: Table<Text, Party> = Table() }

fn Hub.visit_tables(edit self, edit visitor: Visitor) { @parties.visit(edit visitor) }

pub fn new() -> SharedState<Hub> { shared_state.new(Hub {}, Hub.visit_tables) }

// Opens a party, and returns its code.
pub fn Hub.host(edit self, name: Str) -> Text fails Refusal {
  if @parties.size() >= max_parties { fail Refusal.server_full }
  code = @unused_code()
  @parties.put(code, Party(name))
  code
}

fn Hub.unused_code(self) -> Text {
  loop {
    var code = ""
    for _ in 0..code_size { code.push(code_letters[Random.below(code_letters.size)]) }
    if not @parties.has(code) { return code }
  }
}
