// Carries out the requests that write. Each edits a draft of the State, which is discarded if the
// request is refused.
import ./play { Play, Speech }
import ./protocol { Command, Edit }
import ./record
import ./replies
import ./state { State }

// Returns the reply.
pub fn run(edit state: State, command: Command, now: Moment) -> Text {
  claim record.is_timed((old state).stage, state.stage, now)

  match command {
    :prepare(change) => {
      state.stage.check_preparing()
      return prepare(edit state.play, change)
    }
    :start => state.stage.start(state.play, now)
    :cue(direction) => state.stage.follow(direction, state.play, now)
    :end => state.stage.end(now)
  }

  replies.status(state.stage, state.play)
}

fn prepare(edit play: Play, change: Edit) -> Text {
  match change {
    :add(speech) => insert(edit play, play.speeches.size() + 1, speech)
    :insert(number, speech) => insert(edit play, number, speech)
    :replace(number, speech) => {
      play.replace(number, speech)
      replies.one_speech(number, speech)
    }
    :remove(number) => {
      play.remove(number)
      "OK\n"
    }
    :move_break(position, count) => {
      play.move_break(position, count)
      replies.one_speech(position.speech, play.speech(position.speech))
    }
  }
}

fn insert(edit play: Play, number: Int, speech: Speech) -> Text {
  play.insert(number, speech)
  replies.one_speech(number, speech)
}
