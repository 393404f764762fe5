// What it means for the record of cues to be true. State.rules proves it of every change, apart
// from the times, which talk.save proves.
import ./play { Play, is_ahead }
import ./stage { Cue, Stage, Surtitle }

spec fn cue_count(stage: Stage, performance: Int) -> Int {
  stage.cues.count_in(:under(performance))
}

// What a cue left on the screen.
spec fn screen_after(cue: Cue) -> Surtitle? {
  if cue.action is :show(_, surtitle) { surtitle } else { none }
}

// Performances are numbered with no gaps, and just the one that's running has no end.
pub spec fn has_performances_in_order(stage: Stage) -> Bool {
  latest = stage.performances.size()
  (latest > 0 or not stage.is_performing()) and every number: Int {
    is_running = number == latest and stage.is_performing()
    if stage.performances.row(number) is some(performance) {
      1 <= number <= latest and (performance.ended is none) == is_running
    } else {
      not (1 <= number <= latest) and cue_count(stage, number) == 0
    }
  }
}

// Each performance's cues are numbered from 0 with no gaps.
pub spec fn has_cues_in_order(stage: Stage) -> Bool {
  every number: Int {
    every index: Int {
      (stage.cues.row((number, index)) is not none) == (0 <= index < cue_count(stage, number))
    }
  }
}

// This is none unless a performance is running.
spec fn last_cue(stage: Stage) -> Cue? {
  latest = stage.performances.size()
  count = cue_count(stage, latest)
  if stage.is_performing() and count <= Int.max_value() {
    stage.cues.row((latest, count - 1))
  } else {
    none
  }
}

// The screen holds what the last cue left there, and is blank if there hasn't been one.
pub spec fn agrees_with_screen(stage: Stage) -> Bool {
  stage.screen() == if last_cue(stage) is some(cue) { screen_after(cue) } else { none }
}

// Whether a change added to the record just what the audience saw happen.
pub spec fn tells_of_change(before: Stage, after: Stage) -> Bool {
  latest = after.performances.size()
  if before.is_performing() != after.is_performing() {
    row = after.performances.row(latest) else return false
    is_right = if before.performances.row(latest) is some(running) {
      row.began == running.began and row.ended is not none
    } else {
      row.ended is none
    }

    return is_right
      and after.performances.differs_only_at(before.performances, latest)
      and identical(after.cues, before.cues)
  }

  count = cue_count(before, latest)
  identical(after.performances, before.performances)
    and if after.screen() == before.screen() {
      identical(after.cues, before.cues)
    } else {
      count <= Int.max_value()
        and after.cues.differs_only_at(before.cues, (latest, count))
        and after.cues.row((latest, count)) is some(cue)
        and screen_after(cue) == after.screen()
    }
}

// Whether any cue, start or end that a change recorded has the time `now`.
pub spec fn is_timed(before: Stage, after: Stage, now: Moment) -> Bool {
  every key: (Int, Int) {
    after.cues.row(key) == before.cues.row(key) or after.cues.row(key)?.at == now
  }
    and every number: Int {
      after.performances.row(number) == before.performances.row(number)
        or (after.performances.row(number) is some(row) and (row.ended else row.began) == now)
    }
}

// Whether the place followed the screen, and a new caption's cue says how it lay from the old
// place.
pub spec fn follows_place(before: Stage, after: Stage, play: Play) -> Bool {
  if not after.is_performing() { return after.place() is none }
  if after.screen() == before.screen() { return after.place() == before.place() }
  shown = after.screen() else return after.place() == before.place()
  after.place() == shown.position
    and last_cue(after)?.action is some(:show(move, _))
    and (move is :next) == play.is_just_after(shown.position, before.place())
    and (move is :back) == not is_ahead(shown.position, before.place())
}
