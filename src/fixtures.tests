import ./story { Tale }
import ./words { Telling }

// A tale whose versions are by seats 0, 1, 2 and so on.
pub fn tale_of(versions: [Text]) -> Tale {
  Tale {
    tellers: List.filled_by(versions.size, seat => seat),
    tellings: versions.map(text => Telling(text)),
    heirlooms: ["goat", "canoe", "tuesday"],
  }
}
