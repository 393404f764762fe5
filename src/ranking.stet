// Puts the places where some words were found in the order that the operator should try them.
import ./play { Position, is_ahead, is_earlier }

// As many as an operator can take in at a glance.
const max_offered = 8

pub data Match { position: Position, score: Int }

// The best of the matches that a search has found so far. A common word matches most of the play,
// so the rest aren't kept, and a search works even when memory is short.
pub type Shortlist {
  pub readonly place: Position?,  // the latest caption that was shown, if any was
  pub readonly offers: List<Match> = [],
  pub readonly seen: ProofOnly<List<Match>> = proof_only([]),
}
  // Every offer is a real match.
  claim @offers.size == min(@seen.size, 8)
  claim every offer in @offers { @seen.has(offer) }
  // No match is listed twice, or below one that it should beat, or is left out in favor of one.
  claim is_in_order(@offers, @place)
  claim every found in @seen { is_offered_or_beaten(found, @offers, @place) }

pub fn Shortlist.new(place: Position?) -> Shortlist { Shortlist { place } }

pub fn Shortlist.add(edit self, found: Match) {
  proved require not @seen.has(found)
  claim @seen == old @seen + [found] and @place == old @place

  at = @offers.find_where(offer => wins(found, offer, @place)) else @offers.size
  @offers.insert(at, found)
  @offers.truncate(max_offered)
  @seen = proof_only(@seen + [found])
}

fn wins(a: Match, b: Match, place: Position?) -> Bool {
  if a.score != b.score { return a.score > b.score }
  match (a.position.is_ahead_of(place), b.position.is_ahead_of(place)) {
    (true, true) => a.position < b.position
    (true, false) => true
    (false, true) => false
    (false, false) => a.position > b.position
  }
}

// Between equally good matches, the nearest one ahead wins. After those come the nearest behind.
spec fn should_beat(a: Match, b: Match, place: Position?) -> Bool {
  if a.score != b.score { return a.score > b.score }
  if is_ahead(a.position, place) {
    not is_ahead(b.position, place) or is_earlier(a.position, b.position)
  } else {
    is_earlier(b.position, a.position)
  }
}

pub spec fn is_in_order(offers: [Match], place: Position?) -> Bool {
  every j in 0..offers.size {
    every i in 0..j { should_beat(offers[i], offers[j], place) }
  }
}

pub spec fn is_offered_or_beaten(found: Match, offers: [Match], place: Position?) -> Bool {
  offers.has(found)
    or (offers.size == 8 and every offer in offers { should_beat(offer, found, place) })
}
