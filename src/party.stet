// One family's game night.

data Player { name: Text }

pub type Party { players: List<Player> }

pub fn Party.new(host: Str) -> Party { Party { players: [Player { name: host }] } }
