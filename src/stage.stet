// What the audience sees, and the record of what they've seen. Only `Stage.cue` changes the screen
// during a performance, so the record can't miss a change.
import server/store
import ./play { Play, Position }
import ./record
import ./rejection { Rejection }

// A long play takes about 2,000.
const max_cues = 50_000

// A caption on the screen. It has its own copy of the text, so that a report stays true after the
// play is edited.
pub data Surtitle { position: Position, text: Text }

// How a caption lies from the last one that was shown.
pub type Move = next | skip | back

pub type Action = show(Move, Surtitle) | blank
pub data Cue { at: Moment, action: Action }

pub data Performance { began: Moment, ended: Moment? = none }

pub type Mode =
  | preparing
  | opening  // A performance has started, and has had no caption yet.
  | showing(Surtitle)
  | blanked(after: Position)

pub type Stage {
  pub readonly mode: Mode = :preparing,
  // These are numbered from 1, and only the last can still be running.
  pub readonly performances: store.Table<Int, Performance> = store.Table(),
  // The key is a performance's number, and how many of its cues came earlier.
  pub readonly cues: store.Table<(Int, Int), Cue> = store.Table(),
}

pub Stage is store.Tables

pub fn Stage.new() -> Stage { Stage {} }

pub fn Stage.is_performing(self) -> Bool { @mode is not :preparing }

// What the audience sees, or none if the screen is blank.
pub fn Stage.screen(self) -> Surtitle? {
  if @mode is :showing(surtitle) { surtitle } else { none }
}

// The latest caption of the performance that's running.
pub fn Stage.place(self) -> Position? {
  match @mode {
    :preparing | :opening => none
    :showing(surtitle) => surtitle.position
    :blanked(position) => position
  }
}

// The place is in the play, and the screen holds the words of the caption that's there.
pub spec fn Stage.agrees_with(self, play: Play) -> Bool {
  position = @place() else return @screen() is none
  caption = play.caption_at(position) else return false
  surtitle = @screen() else return true
  surtitle.position == position and surtitle.text == caption.shown()
}

pub fn Stage.check_preparing(self) {
  if @is_performing() { fail Rejection.performing }
}

fn Stage.check_performing(self) {
  if not @is_performing() { fail Rejection.preparing }
}

// ## Starting and ending

pub fn Stage.start(edit self, play: Play, now: Moment) {
  @check_preparing()
  if play.speeches.size() == 0 { fail Rejection.no_play }
  @performances.insert(@performances.size() + 1, Performance { began: now })
  @mode = :opening
}

pub fn Stage.end(edit self, now: Moment) {
  @check_performing()
  is_recorded = @performances.update(@performances.size(), latest => { latest.ended = now })
  if not is_recorded { panic("a performance is recorded when it starts") }
  @mode = :preparing
}

// ## Cues

pub fn Stage.cues_of(self, performance: Int) -> List<Cue> {
  // It has all of that performance's cues, in order, and no others.
  claim if record.has_cues_in_order(self) {
    every index: Int { result.get(index) == @cues.row((performance, index)) }
  }

  var found = List<Cue>()
  for row in @cues.all().under(performance) {
    invariant if record.has_cues_in_order(self) {
      every index: Int {
        _rest.rows_left().has((performance, index))
          == (index >= found.size and @cues.row((performance, index)) is not none)
      }
    }

    invariant if record.has_cues_in_order(self) {
      every index, cue in found { @cues.row((performance, index)) == cue }
    }

    prove if record.has_cues_in_order(self) {
      @cues.row((performance, found.size)) is not none and row.key() == (performance, found.size)
    }

    found.push(row.value())
  }

  found
}

pub type Direction = next | back | go(Position) | blank

pub fn Stage.follow(edit self, direction: Direction, play: Play, now: Moment) {
  // A cue that's refused leaves the screen as it was.
  claim if fails { identical(self, old self) }

  // Otherwise it lands where it should. It's only refused if there's nowhere to land, or no room
  // in the record.
  spec was = old self
  spec is_ready = play.has_no_gaps() and was.agrees_with(play) and was.is_performing()
  claim if is_ready and succeeds { @agrees_with(play) }
  claim if is_ready and succeeds {
    if direction is :blank {
      @is_performing() and @screen() is none and @place() == was.place()
    } else {
      @screen() is some(shown)
        and @place() == shown.position
        and was.leads_to(shown.position, direction, play)
    }
  }

  claim if is_ready and fails and was.cues.count_in(:under(was.performances.size())) < 50_000 {
    direction is not :blank and every target: Position { not was.leads_to(target, direction, play) }
  }

  @check_performing()
  match direction {
    :next => @show(play, play.after(@place()) else fail Rejection.at_end, now)
    :back => @show(play, @one_back(play) else fail Rejection.at_start, now)
    :go(position) => @show(play, position, now)
    :blank => if @screen() is some(surtitle) { @cue(:blank, :blanked(surtitle.position), now) }
  }
}

// Whether a cue in this direction should show the caption at `target`.
spec fn Stage.leads_to(self, target: Position, direction: Direction, play: Play) -> Bool {
  play.has(target) and match (direction, @mode) {
    (:next, _) => play.is_just_after(target, @place())
    (:back, :showing(surtitle)) => play.is_just_after(surtitle.position, target)
    (:back, :blanked(position)) | (:go(position), _) => target == position
    (:back, :preparing | :opening) | (:blank, _) => false
  }
}

// From a blank screen, that's the caption that was taken down.
fn Stage.one_back(self, play: Play) -> Position? {
  if @mode is :blanked(position) { position } else { play.before(try @place()) }
}

fn Stage.show(edit self, play: Play, position: Position, now: Moment) {
  surtitle = Surtitle { position, text: play.text_at(position) else fail Rejection.missing }

  // The audience would see no change, so the caption's time on the screen runs on.
  if @screen() == surtitle { return }

  move: Move = if play.after(@place()) == position {
    :next
  } else if position.is_ahead_of(@place()) {
    :skip
  } else {
    :back
  }

  @cue(:show(move, surtitle), :showing(surtitle), now)
}

fn Stage.cue(edit self, take action: Action, take mode: Mode, now: Moment) {
  claim if record.has_cues_in_order(old self) { record.has_cues_in_order(self) }
  claim every number: Int {
    number == @performances.size()
      or @cues.count_in(:under(number)) == (old @cues).count_in(:under(number))
  }

  performance = @performances.size()
  count = @cues.count_under(performance)
  if count >= max_cues { fail Rejection.cues_full }
  @cues.insert((performance, count), Cue { at: now, action })
  @mode = mode
}
