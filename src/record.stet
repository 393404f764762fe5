// What it means for the record of cues to be true. State.rules proves it of every change.
import ./play { Play, is_ahead }
import ./stage { Cue, Performance, Stage, Surtitle }

spec fn cue_count(stage: Stage, performance: Int) -> Int {
  stage.cues.count_in(:under(performance))
}

// What a cue left on the screen.
spec fn screen_after(cue: Cue) -> Surtitle? {
  if cue.action is :show(_, surtitle) { surtitle } else { none }
}

// Performances are numbered with no gaps, and just the one that's running has no end.
pub spec fn has_performances_in_order(stage: Stage) -> Bool {
  latest = stage.performances.size()
  (latest > 0 or not stage.is_performing()) and every number: Int {
    is_running = number == latest and stage.is_performing()
    if stage.performances.row(number) is some(performance) {
      1 <= number <= latest and (performance.ended is none) == is_running
    } else {
      not (1 <= number <= latest) and cue_count(stage, number) == 0
    }
  }
}

// Each performance's cues are numbered from 0 with no gaps.
pub spec fn has_cues_in_order(stage: Stage) -> Bool {
  every number: Int {
    every index: Int {
      (stage.cues.row((number, index)) is not none) == (0 <= index < cue_count(stage, number))
    }
  }
}

// This is none unless a performance is running.
spec fn last_cue(stage: Stage) -> Cue? {
  latest = stage.performances.size()
  count = cue_count(stage, latest)
  if stage.is_performing() and count <= Int.max_value() {
    stage.cues.row((latest, count - 1))
  } else {
    none
  }
}

// The screen holds what the last cue left there, and is blank if there hasn't been one.
pub spec fn agrees_with_screen(stage: Stage) -> Bool {
  stage.screen() == if last_cue(stage) is some(cue) { screen_after(cue) } else { none }
}

// Whether a change at the time `now` added to the record just what the audience saw happen.
pub spec fn tells_of_change(before: Stage, after: Stage, now: Moment) -> Bool {
  latest = after.performances.size()
  if before.is_performing() != after.is_performing() {
    row = if before.performances.row(latest) is some(running) {
      Performance { began: running.began, ended: now }
    } else {
      Performance { began: now }
    }

    return after.performances.row(latest) == row
      and after.performances.differs_only_at(before.performances, latest)
      and identical(after.cues, before.cues)
  }

  count = cue_count(before, latest)
  identical(after.performances, before.performances)
    and if after.screen() == before.screen() {
      identical(after.cues, before.cues)
    } else {
      count <= Int.max_value()
        and after.cues.differs_only_at(before.cues, (latest, count))
        and after.cues.row((latest, count)) is some(cue)
        and cue.at == now
        and screen_after(cue) == after.screen()
    }
}

// Whether the place followed the screen, and a new caption's cue says how it lay from the old
// place.
pub spec fn follows_place(before: Stage, after: Stage, play: Play) -> Bool {
  if not after.is_performing() { return after.place() is none }
  if after.screen() == before.screen() { return after.place() == before.place() }
  shown = after.screen() else return after.place() == before.place()
  after.place() == shown.position
    and last_cue(after)?.action is some(:show(move, _))
    and (move is :next) == play.is_just_after(shown.position, before.place())
    and (move is :back) == not is_ahead(shown.position, before.place())
}
