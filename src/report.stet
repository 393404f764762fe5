// Works out the path that a performance took, and the captions that went by too fast.
import ./play { Position }
import ./stage { Cue, Move, Surtitle }

// ## The path

// How a run of captions was reached. A jump either way is a repeat if its caption was shown before,
// unless it only resumes the caption that had just been blanked.
pub type Arrival = next | skip | back | repeat | resume

pub type Stretch = run(arrival: Arrival, first: Position, last: Position) | blank
pub data Leg { at: Moment, stretch: Stretch }

spec fn position_of(cue: Cue) -> Position? {
  if cue.action is :show(_, surtitle) { surtitle.position } else { none }
}

spec fn has_shown(cues: [Cue], position: Position) -> Bool {
  cues.any(cue => position_of(cue) == position)
}

// Whether a blank took a caption down, and this cue, the next, put the same one up again.
spec fn resumes(cues: [Cue], index: Int) -> Bool {
  2 <= index < cues.size
    and cues[index - 1].action is :blank
    and position_of(cues[index]) is some(position)
    and position_of(cues[index - 2]) == position
}

// Whether a cue went straight on from the caption on the screen to the play's next.
spec fn goes_on(cues: [Cue], index: Int) -> Bool {
  1 <= index < cues.size
    and cues[index].action is :show(:next, _)
    and cues[index - 1].action is not :blank
}

// Whether a leg tells of the cues from `start` up to `end`.
spec fn tells_of(leg: Leg, cues: [Cue], start: Int, end: Int) -> Bool {
  0 <= start < end <= cues.size and leg.at == cues[start].at and match cues[start].action {
    :blank => leg.stretch is :blank and end == start + 1
    :show(move, surtitle) => leg.stretch is :run(arrival, first, last)
      and first == surtitle.position
      and position_of(cues[end - 1]) == last
      and (arrival is :resume) == resumes(cues, start)
      and match arrival {
        :resume => true
        :next => move is :next
        :skip => move is :skip and not has_shown(cues[..start], first)
        :back => move is :back and not has_shown(cues[..start], first)
        :repeat => move is not :next and has_shown(cues[..start], first)
      }
  }
}

spec fn leg_starts(cues: [Cue], count: Int) -> [Int] {
  range_list(0, count).filter(index => not goes_on(cues, index))
}

// Whether these are the legs of the first `count` cues. One starts at each cue that doesn't go on.
spec fn is_path(legs: [Leg], cues: [Cue], count: Int) -> Bool {
  starts = leg_starts(cues, count)
  legs.size == starts.size and every i, leg in legs {
    tells_of(leg, cues, starts[i], if i + 1 < starts.size { starts[i + 1] } else { count })
  }
}

pub fn path(cues: [Cue]) -> List<Leg> {
  claim is_path(result, cues, cues.size)

  // A blank with the same caption on both sides is never laid at the actors' door.
  claim every i in 2..result.size {
    if result[i - 2].stretch is :run(_, _, taken_down)
        and result[i - 1].stretch is :blank
        and result[i].stretch is :run(:repeat, repeated, _) {
      repeated != taken_down
    }
  }

  var legs = List<Leg>(), shown = Set<Position>()
  for index, cue in cues {
    invariant every position: Position { shown.has(position) == has_shown(cues[..index], position) }

    invariant (index == 0) == (legs.size == 0)
    invariant is_path(legs, cues, index)

    match cue.action {
      :blank => legs.push(Leg { at: cue.at, stretch: :blank })
      :show(move, Surtitle { position, .. }) => {
        was_shown = not shown.add(position)
        if move is :next and legs.last()?.stretch is some(:run(arrival, first, _)) {
          legs[legs.size - 1].stretch = :run(arrival, first, position)
        } else {
          arrival = arrival_by(is_resumption(cues, index), move, was_shown)
          legs.push(Leg { at: cue.at, stretch: :run(arrival, position, position) })
        }
      }
    }
  }

  legs
}

table arrival_by(is_resumed: Bool, move: Move, was_shown: Bool) -> Arrival {
  true  | _     | _     => :resume
  false | :next | _     => :next
  false | _     | true  => :repeat
  false | :skip | false => :skip
  false | :back | false => :back
}

fn is_resumption(cues: [Cue], index: Int) -> Bool {
  claim result == resumes(cues, index)

  cues.get(index - 2)?.action is some(:show(_, taken_down))
    and cues.get(index - 1)?.action is some(:blank)
    and cues.get(index)?.action is some(:show(_, restored))
    and restored.position == taken_down.position
}

// ## Captions that went by too fast

// About 17 characters a second, which is usual for subtitles.
const ms_per_character = 60
const min_reading_ms = 1_000

pub data Rushed { at: Moment, surtitle: Surtitle, shown_ms: Int, needed_ms: Int }

// What a cue put on the screen leaves it at the next cue, or else when the performance ends.
spec fn micros_after(cues: [Cue], ended: Moment?, index: Int) -> Int? {
  cue = cues.get(index) else return none
  until = (if index + 1 < cues.size { some(cues[index + 1].at) } else { ended }) else return none
  (until - cue.at).micros()
}

// The time of this cue's caption and its resumptions. There's none if one of those parts hasn't
// ended, or ended before it began.
spec fn micros_shown(cues: [Cue], ended: Moment?, index: Int) -> Int? {
  decreases cues.size - index

  part = micros_after(cues, ended, index) else return none
  if part < 0 { return none }
  if not resumes(cues, index + 2) { return part }
  later = micros_shown(cues, ended, index + 2) else return none
  part + later
}

// Whether this cue began a showing of under a second in all, or of under 60 ms a character.
spec fn is_too_fast(cues: [Cue], ended: Moment?, index: Int) -> Bool {
  cues.get(index)?.action is some(:show(_, seen))
    and not resumes(cues, index)
    and micros_shown(cues, ended, index) is some(micros)
    and micros < max(1_000_000, 60_000 * seen.text.char_count())
}

// Whether `caption` has this cue's own text and times.
spec fn describes(caption: Rushed, cues: [Cue], ended: Moment?, index: Int) -> Bool {
  cues.get(index) is some(cue)
    and caption.at == cue.at
    and cue.action is :show(_, seen)
    and caption.surtitle == seen
    and micros_shown(cues, ended, index) is some(micros)
    and caption.shown_ms == micros / 1_000
    and caption.needed_ms == max(1_000, 60 * seen.text.char_count())
}

// Whether `found` has just those of the first `count` cues that were too fast, in order.
spec fn lists_too_fast(found: [Rushed], cues: [Cue], ended: Moment?, count: Int) -> Bool {
  indexes = range_list(0, count).filter(index => is_too_fast(cues, ended, index))
  found.size == indexes.size
    and every i, caption in found { describes(caption, cues, ended, indexes[i]) }
}

// `ended` is none while the performance runs, and then the caption on the screen isn't judged.
pub fn rushed(cues: [Cue], ended: Moment?) -> List<Rushed> {
  claim lists_too_fast(result, cues, ended, cues.size)

  var found = List<Rushed>()
  for index in 0..cues.size {
    if judge(cues, ended, index) is some(caption) { found.push(caption) }
  }

  found
}

fn judge(cues: [Cue], ended: Moment?, index: Int) -> Rushed? {
  claim (result is not none) == is_too_fast(cues, ended, index)
  claim if result is some(caption) { describes(caption, cues, ended, index) }

  cue = cues[index]
  :show(_, surtitle) = cue.action else return none
  if is_resumption(cues, index) { return none }  // It's judged with the showing that it resumes.

  shown_ms = (try total_micros(cues, ended, index)) / 1_000
  needed_ms = max(min_reading_ms, ms_per_character * surtitle.text.char_count())
  if shown_ms >= needed_ms { return none }
  Rushed { at: cue.at, surtitle, shown_ms: Int(shown_ms), needed_ms }
}

// Adds up the showing that begins at `start` and its resumptions. An i128 holds the sum, however
// far the clock was moved.
fn total_micros(cues: [Cue], ended: Moment?, start: Int) -> i128? {
  spec whole = micros_shown(cues, ended, start)
  claim result == whole

  var total: i128 = 0, part = start
  loop {
    invariant if micros_shown(cues, ended, part) is some(left) {
      whole is some(micros) and micros == total + left
    } else {
      whole is none
    }

    began = cues[part].at
    until = try (cues.get(part + 1)?.at else ended)

    // If the clock was set back meanwhile, there's no telling how long the caption was shown.
    if until < began { return none }

    total += (until - began).micros()
    part += 2  // A resumption comes after a blank.
    if not is_resumption(cues, part) { return total }
  }
}

// Blank time is never reading time. If two records differ only in how long their blanks lasted,
// each caption had the same time in both.
pub proof fn blanks_do_not_count(a: [Cue], a_end: Moment?, b: [Cue], b_end: Moment?, start: Int) {
  require a.size == b.size and every i, cue in a {
    cue.action == b[i].action
      and (cue.action is :blank or micros_after(a, a_end, i) == micros_after(b, b_end, i))
  }

  require a.get(start)?.action is some(:show(_, _))
  claim micros_shown(a, a_end, start) == micros_shown(b, b_end, start)
  decreases a.size - start

  if resumes(a, start + 2) { blanks_do_not_count(a, a_end, b, b_end, start + 2) }
}
