// The saved data, and the rules that every change to it has to follow.
import server/saved_state
import server/store
import ./play { Play }
import ./record
import ./stage { Stage }

pub data State { play: Play = Play(), stage: Stage = Stage() }

pub State is store.Tables

// What the claims on the play and the stage take for granted. It's true of a new server, and every
// change keeps it true.
pub spec fn State.is_valid(self) -> Bool {
  @play.has_no_gaps()
    and @stage.agrees_with(@play)
    and record.has_performances_in_order(@stage)
    and record.has_cues_in_order(@stage)
    and record.agrees_with_screen(@stage)
}

pub proof fn new_state_is_valid() { claim State {}.is_valid() }

pub const database = saved_state.Database<State>.new()

pub State is saved_state.Stored {
  // This runs after every change, and nothing is saved if a rule is broken. It's also proved
  // that no command breaks one, including any that's added later.
  fn rules(before: State, after: State, edit tx: saved_state.Tx) {
    play_is_fixed = not after.stage.is_performing()
      or after.play.speeches.all_changes(before.play.speeches, (_, _, _) => false)
    kept_play_is_fixed =
      tx.keeps_rule("the play doesn't change during a performance", play_is_fixed)
    proved require kept_play_is_fixed

    cues_are_fixed = after.stage.cues.all_old_rows(before.stage.cues, _ => false)
    kept_cues_are_fixed =
      tx.keeps_rule("a recorded cue is never changed or removed", cues_are_fixed)
    proved require kept_cues_are_fixed

    if not tx.skips_proof {
      proved require if before.is_valid() { after.is_valid() }
      proved require if before.is_valid() {
        record.tells_of_change(before.stage, after.stage)
          and record.follows_place(before.stage, after.stage, after.play)
      }
    }
  }
}
