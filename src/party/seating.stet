// Shuffles the players into their seats as the game starts.
part of party

// Seats the players at random, and puts their stories in play. Routes follow the seats, so the
// order of joining would otherwise say whose story anyone has.
fn Party.deal(edit self) {
  proved require @phase is :gathering and every player in @players { player.is_ready() }
  claim @code == old @code and @seed == old @seed and @players.size == old @players.size
  claim every seat, place in seating(@seed, @players.size) {
    @players[seat] == (old @players)[place]
  }

  // **Wherever a player ends up sitting, the story from that seat is their own.**
  claim is_permutation(@players, old @players)
  claim @phase is :playing(game) and every author, player in @players {
    player.entry is some(entry) and game.has_entry(author, entry)
  }

  prove every player in @players { player.turn is none }
  @players = rearranged(@players, seating(@seed, @players.size))
  prove every player in @players { player.turn is none }
  @phase = :playing(Game(@players.map(player => player.entry else panic("everyone is ready"))))
}

fn rearranged(players: [Player], places: [Int]) -> List<Player> {
  proved require is_permutation(places, range_list(0, players.size))
  claim is_permutation(result, players)
  claim result.size == places.size
    and every seat, place in places { result[seat] == players[place] }

  seated = places.map(place => players[place])
  prove identical(range_list(0, players.size).map(place => players[place]), players)
  prove identical(seated, places.map(place => players[place]))
  seated
}

// Returns, for each seat, its player's place in the order of joining.
fn seating(seed: u64, size: Size) -> List<Int> {
  claim is_permutation(result, range_list(0, size))
  claim result.size == size and every place in result { 0 <= place < size }
  claim every i in 0..size {
    every j in 0..i { result[i] != result[j] }
  }

  var rng = random.new(seed), places: List<Int> = List.filled_by(size, place => place)
  rng.shuffle(edit places)
  places
}
