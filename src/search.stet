// Finds where in the play some words that were just heard may be.
import ./captions { Caption }
import ./hearing { Listener }
import ./matching { Scanner, Words }
import ./play { Play, Position, Speech, is_ahead, is_earlier }
import ./ranking { Match, Shortlist }
import ./sounds { Sound }

// FIND searches by words, and HEAR by sounds.
pub type Heard = words(Words) | sounds(Sounds)

pub type Sounds = List<Sound> where 1 <= it.size <= 100

// Words may be what the operator heard, or what it means, so both languages are searched for them.
type Scorer = by_words(original: Scanner, translation: Scanner) | by_sounds(Listener)

data Reader { scorer: Scorer, score: Int = 0 }

fn Reader.new(heard: Heard) -> Reader {
  match heard {
    :words(words) => Reader { scorer: :by_words(Scanner(words), Scanner(words)) }
    :sounds(typed) => Reader { scorer: :by_sounds(Listener(typed)) }
  }
}

// Moves on to the play's next caption, and scores it.
fn Reader.read(edit self, caption: Caption) {
  spoken = caption.original.join(" ")
  @score = match edit @scorer {
    :by_words(original, translation) =>
      max(original.score_next(spoken), translation.score_next(caption.text()))
    :by_sounds(listener) => listener.score_next(spoken)
  }
}

pub fn find(play: Play, heard: Heard, place: Position?) -> List<Match> {
  claim if play.has_no_gaps() { are_best(result, play, heard, place) }

  // An operator who takes the first offer is never sent back, or on past a match that's as good.
  claim every found: Match {
    if play.has_no_gaps() and is_match(found, play, heard) and is_ahead(found.position, place) {
      result.first() is some(first)
        and if found.score >= first.score {
          is_ahead(first.position, place) and not is_earlier(found.position, first.position)
        }
    }
  }

  var reader = Reader(heard), shortlist = Shortlist(place)
  spec var done = 0
  for row in play.speeches.all() {
    invariant shortlist.place == place and 0 <= done
    invariant has_read(reader, shortlist.seen, play, heard, done + 1, 0)
    invariant are_unread(_rest.rows_left(), shortlist.seen, play, done)

    prove if play.has_no_gaps() { play.speeches.has(done + 1) and row.key() == done + 1 }
    for index, caption in row.value().captions {
      invariant has_read(reader, shortlist.seen, play, heard, done + 1, index)
      invariant every found in shortlist.seen { is_through(found.position, row.key(), index) }

      reader.read(caption)
      position = Position { speech: row.key(), caption: index + 1 }
      if reader.score > 0 { shortlist.add(Match { position, score: reader.score }) }
    }

    spec done += 1
  }

  shortlist.offers
}

// ## What a search has to find

// Whether these are the best of the whole play's matches, in order.
pub spec fn are_best(offers: [Match], play: Play, heard: Heard, place: Position?) -> Bool {
  offers.size <= 8
    and every position: Position {
      if play.has(position) { is_scored(position, play, heard) }
    }
    and every offer in offers { is_match(offer, play, heard) }
    and ranking.is_in_order(offers, place)
    and every found: Match {
      if is_match(found, play, heard) { ranking.is_offered_or_beaten(found, offers, place) }
    }
}

spec fn is_scored(position: Position, play: Play, heard: Heard) -> Bool {
  reader_after(play, heard, position.speech, position.caption) is not none
}

// A caption matches if it gets a score when the play is read from its start.
spec fn is_match(found: Match, play: Play, heard: Heard) -> Bool {
  Position { speech, caption } = found.position
  play.has(found.position)
    and found.score > 0
    and reader_after(play, heard, speech, caption)?.score == found.score
}

// The reader that has read all the earlier speeches, and `count` captions of this one.
spec fn reader_after(play: Play, heard: Heard, speech: Int, count: Int) -> Reader? {
  decreases (max(speech, 0), max(count, 0))

  if count > 0 {
    reader = reader_after(play, heard, speech, count - 1) else return none
    caption = captions_of(play, speech).get(count - 1) else return none
    return having_read(reader, caption)
  }

  if speech <= 1 { return new_reader(heard) }
  reader_after(play, heard, speech - 1, captions_of(play, speech - 1).size)
}

spec fn captions_of(play: Play, number: Int) -> [Caption] {
  if 1 <= number <= play.speeches.size() and play.speeches.row(number) is some(speech) {
    speech.captions
  } else {
    []
  }
}

// These two let a claim run the real reader, so it doesn't say whether the scores are right. A
// recursive spec function can only follow code whose result is optional.
fn new_reader(heard: Heard) -> Reader? { Reader(heard) }

fn having_read(take reader: Reader, caption: Caption) -> Reader? {
  reader.read(caption)
  reader
}

// ## What HEAR has to find

// It gives 100 to just the captions where the sounds end, and leaves one of those out only if it
// offers eight others.
pub proof fn hears_exact_matches(offers: [Match], play: Play, typed: Sounds, place: Position?) {
  require play.has_no_gaps(), are_best(offers, play, :sounds(typed), place)
  claim every offer in offers { (offer.score == 100) == ends_in(offer.position, play, typed) }
  claim every position: Position {
    if play.has(position) and ends_in(position, play, typed) {
      offers.has(Match { position, score: 100 })
        or (offers.size == 8 and every offer in offers { offer.score == 100 })
    }
  }

  prove every position: Position {
    if play.has(position) {
      is_heard_exactly(play, typed, position.speech, position.caption)
    }
  } by {
    listens_from_start(play, typed, position.speech, position.caption)
  }
}

// Whether the typed sounds come in a row in the original, and end in the caption at this position.
spec fn ends_in(position: Position, play: Play, typed: Sounds) -> Bool {
  Position { speech, caption } = position
  earlier = sounds_through(play, speech, caption - 1)
  hearing.ends_after(typed, sounds_through(play, speech, caption), earlier.size)
}

// The sounds of all the earlier speeches, and of `count` captions of this one.
spec fn sounds_through(play: Play, speech: Int, count: Int) -> [Sound] {
  decreases (max(speech, 0), max(count, 0))

  if count > 0 {
    earlier = sounds_through(play, speech, count - 1)
    caption = captions_of(play, speech).get(count - 1) else return earlier
    return earlier + (sounds_of(caption, earlier.last()) else [])
  }

  if speech <= 1 { return [] }
  sounds_through(play, speech - 1, captions_of(play, speech - 1).size)
}

fn sounds_of(caption: Caption, previous: Sound?) -> List<Sound>? {
  sounds.of_text(caption.original.join(" "), previous)
}

spec fn is_heard_exactly(play: Play, typed: Sounds, speech: Int, count: Int) -> Bool {
  reader = reader_after(play, :sounds(typed), speech, count) else return true
  reader.scorer is :by_sounds(listener)
    and listener.heard == typed
    and listener.played == sounds_through(play, speech, count)
    and reader.score <= 100
    and if count > 0 {
      (reader.score == 100) == ends_in(Position { speech, caption: count }, play, typed)
    }
}

proof fn listens_from_start(play: Play, typed: Sounds, speech: Int, count: Int) {
  require 0 <= count <= captions_of(play, speech).size
  claim is_heard_exactly(play, typed, speech, count)
  decreases (max(speech, 0), max(count, 0))

  if count > 0 {
    listens_from_start(play, typed, speech, count - 1)
  } else if speech > 1 {
    listens_from_start(play, typed, speech - 1, captions_of(play, speech - 1).size)
  }
}

// ## How far a search has got

// Whether it has read the earlier speeches and `count` captions of this one, and seen their
// matches.
spec fn has_read(
  reader: Reader,
  seen: [Match],
  play: Play,
  heard: Heard,
  speech: Int,
  count: Int,
) -> Bool {
  if not play.has_no_gaps() { return true }
  reader_after(play, heard, speech, count) == reader
    and every position: Position {
      if play.has(position) and is_through(position, speech, count) {
        is_scored(position, play, heard)
      }
    }
    and every found: Match {
      seen.has(found)
        == (is_match(found, play, heard) and is_through(found.position, speech, count))
    }
}

spec fn is_through(position: Position, speech: Int, caption: Int) -> Bool {
  position.speech < speech or (position.speech == speech and position.caption <= caption)
}

// Whether these are the speeches after the first `done`.
spec fn are_unread(speeches: SpecMap<Int, Speech>, seen: [Match], play: Play, done: Int) -> Bool {
  count = play.speeches.size()
  every found in seen {
    every n: Int {
      if speeches.has(n) { found.position.speech < n }
    }
  }
    and if play.has_no_gaps() {
      done <= count and every n: Int { speeches.has(n) == (done < n <= count) }
    }
}
