// The wording of replies. Each is any number of tagged lines, and then one that begins OK or ERR.
import ./play { Play, Position, Speech }
import ./ranking { Match }
import ./rejection { Rejection }
import ./report
import ./script
import ./stage { Cue, Performance, Stage, Surtitle }

pub fn refusal(reason: Rejection) -> Text { "ERR {reason.word()} {reason.explanation}\n" }

// ## During a performance

// What the audience sees, and the caption that the operator should be listening for.
pub fn status(stage: Stage, play: Play) -> Text {
  var lines = screen_line(stage.screen())
  if not stage.is_performing() { return "{lines}OK preparing\n" }

  if play.after(stage.place()) is some(next) {
    lines.add("COMING {next} {both_languages_at(play, next)}\n")
  }

  "{lines}OK performance {stage.performances.size()}\n"
}

pub fn screen_line(screen: Surtitle?) -> Text {
  claim if screen is some(shown) {
    result.starts_with("SHOW ") and result.ends_with(" {shown.text}\n")
  } else {
    result == "BLANK\n"
  }

  surtitle = screen else return "BLANK\n"
  "SHOW {surtitle.position} {surtitle.text}\n"
}

pub fn matches(ranked: [Match], play: Play, place: Position?) -> Text {
  var lines = ""
  for Match { position, score } in ranked {
    side = if position.is_ahead_of(place) {
      "ahead"
    } else if place == position {
      "here"
    } else {
      "behind"
    }

    lines.add("MATCH {position} {score} {side} {both_languages_at(play, position)}\n")
  }

  "{lines}OK matches {ranked.size}\n"
}

// ## Afterward

pub fn performance_report(number: Int, performance: Performance, cues: [Cue]) -> Text {
  Performance { began, ended } = performance
  var lines = "BEGAN {began}\n"
  for leg in report.path(cues) {
    stretch = match leg.stretch {
      :run(arrival, first, last) => "{arrival.name} {first}-{last}"
      :blank => "blank"
    }

    lines.add("PATH {minutes_and_seconds(leg.at - began)} {stretch}\n")
  }

  if ended is some(at) { lines.add("PATH {minutes_and_seconds(at - began)} end\n") }

  for report.Rushed { at, surtitle, shown_ms, needed_ms } in report.rushed(cues, ended) {
    times = "shown {shown_ms}ms needed {needed_ms}ms"
    lines.add(
      "FAST {minutes_and_seconds(at - began)} {surtitle.position} {times} {surtitle.text}\n"
    )
  }

  lines.add("OK performance {number}\n")
  lines
}

// It's negative if the clock was set back to before the performance began.
fn minutes_and_seconds(elapsed: Duration) -> Text {
  sign = if elapsed < 0s { "-" } else { "" }
  seconds = elapsed.abs().seconds()
  "{sign}{seconds / 60}:{(seconds % 60).zero_pad(2)}"
}

// ## The play

pub fn whole_play(play: Play) -> Text {
  lines = play.speeches.all().map(row => caption_lines(row.key(), row.value())).join("")
  "{lines}OK speeches {play.speeches.size()}\n"
}

pub fn one_speech(number: Int, speech: Speech) -> Text {
  "{caption_lines(number, speech)}OK speech {number}\n"
}

fn caption_lines(number: Int, speech: Speech) -> Text {
  var lines = ""
  for index in 0..speech.captions.size {
    lines.add("CAPTION {number}.{index + 1} {both_languages(speech, index)}\n")
  }

  lines
}

fn both_languages_at(play: Play, position: Position) -> Text {
  both_languages(play.speech(position.speech), position.caption - 1)
}

// A caption as the operator sees it, with a mark if a pause follows.
fn both_languages(speech: Speech, index: Int) -> Text {
  caption = speech.captions[index]
  var words = caption.original + ["|"] + caption.translation
  if speech.captions.get(index + 1) is some(next) and next.passage != caption.passage {
    words.push(script.pause_mark)
  }

  words.join(" ")
}
