// Puts the places where some words were found in the order that the operator should try them.
import ./play { Position, is_ahead, is_earlier }

// As many as an operator can take in at a glance.
const max_offered = 8

pub data Match { position: Position, score: Int }

// `place` is the latest caption that was shown, if any was.
pub fn rank(matches: [Match], place: Position?) -> List<Match> {
  // Every offer is a real match, and none is offered twice.
  claim result.size == min(matches.size, 8)
  claim every offered in result { matches.has(offered) }
  claim every offered in result {
    result.count(m => m == offered) <= matches.count(m => m == offered)
  }

  // No match is listed below one that it should beat, or is left out in favor of one.
  claim every j in 0..result.size {
    every i in 0..j { not should_beat(result[j], result[i], place) }
  }

  claim every found in matches {
    result.has(found) or every offered in result { not should_beat(found, offered, place) }
  }

  // An operator who takes the first offer is never sent back, or on past a match that's as good.
  claim every found in matches {
    if found.score >= result[0].score and is_ahead(found.position, place) {
      is_ahead(result[0].position, place) and not is_earlier(found.position, result[0].position)
    }
  }

  var ranked = copy matches
  ranked.sort_with((a, b) => wins(a, b, place))
  ranked.truncate(max_offered)
  ranked
}

fn wins(a: Match, b: Match, place: Position?) -> Bool {
  if a.score != b.score { return a.score > b.score }
  match (a.position.is_ahead_of(place), b.position.is_ahead_of(place)) {
    (true, true) => a.position < b.position
    (true, false) => true
    (false, true) => false
    (false, false) => a.position > b.position
  }
}

// Between equally good matches, the nearest one ahead wins. After those come the nearest behind.
spec fn should_beat(a: Match, b: Match, place: Position?) -> Bool {
  if a.score != b.score { return a.score > b.score }
  if is_ahead(a.position, place) {
    not is_ahead(b.position, place) or is_earlier(a.position, b.position)
  } else {
    is_earlier(b.position, a.position)
  }
}
