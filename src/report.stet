// Works out the path that a performance took, and the captions that went by too fast.
import ./play { Position }
import ./stage { Cue, Move, Surtitle }

// ## The path

// How a run of captions was reached. A jump either way is a repeat if its caption was shown before.
pub type Arrival = next | skip | back | repeat

pub type Stretch = run(arrival: Arrival, first: Position, last: Position) | blank
pub data Leg { at: Moment, stretch: Stretch }

pub fn path(cues: [Cue]) -> List<Leg> {
  var legs = List<Leg>(), shown = Set<Position>()
  for cue in cues {
    match cue.action {
      :blank => legs.push(Leg { at: cue.at, stretch: :blank })
      :show(move, Surtitle { position, .. }) => {
        was_shown = not shown.add(position)
        if move is :next and legs.last()?.stretch is some(:run(arrival, first, _)) {
          legs[legs.size - 1].stretch = :run(arrival, first, position)
        } else {
          legs.push(Leg {
            at: cue.at,
            stretch: :run(arrival_by(move, was_shown), position, position),
          })
        }
      }
    }
  }

  legs
}

table arrival_by(move: Move, was_shown: Bool) -> Arrival {
  :next | _     => :next
  _     | true  => :repeat
  :skip | false => :skip
  :back | false => :back
}

// ## Captions that went by too fast

// About 17 characters a second, which is usual for subtitles.
const ms_per_character = 60
const min_reading_ms = 1_000

pub data Rushed { at: Moment, surtitle: Surtitle, shown_ms: Int, needed_ms: Int }

// `ended` is none while the performance runs, and then the caption on the screen isn't judged.
pub fn rushed(cues: [Cue], ended: Moment?) -> List<Rushed> {
  var found = List<Rushed>()
  for index, cue in cues {
    until = (cues.get(index + 1)?.at else ended) else break
    if judge(cue, until) is some(caption) { found.push(caption) }
  }

  found
}

fn judge(cue: Cue, until: Moment) -> Rushed? {
  // A caption is too fast exactly when it had under a second, or under 60 ms a character.
  spec micros = (until - cue.at).micros()
  claim (result is not none)
    == (cue.action is :show(_, seen)
      and 0 <= micros < max(1_000_000, 60_000 * seen.text.char_count()))

  :show(_, surtitle) = cue.action else return none

  // If the clock was set back meanwhile, there's no telling how long the caption was shown.
  if until < cue.at { return none }

  shown_ms = (until - cue.at).ms()
  needed_ms = max(min_reading_ms, ms_per_character * surtitle.text.char_count())
  if shown_ms < needed_ms { Rushed { at: cue.at, surtitle, shown_ms, needed_ms } } else { none }
}
