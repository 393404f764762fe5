// The play: its speeches, numbered from 1 with no gaps, each divided into captions.
import server/store
import ./captions { Caption }
import ./rejection { Rejection }

// These are several times what the whole Oresteia needs.
const max_speeches = 5_000
const max_bytes = 2_000_000

pub data Speech { captions: List<Caption> } where captions.size > 0

// The size of its words in both languages, with a space after each.
fn Speech.bytes(self) -> Int {
  @captions.sum(caption => (caption.original + caption.translation).sum(word => word.size + 1))
}

pub type Play {
  pub readonly speeches: store.Table<Int, Speech> = store.Table(max_rows: max_speeches),
  bytes: Int = 0,
}

pub Play is store.Tables

pub fn Play.new() -> Play { Play {} }

// Returns the new speech's number.
pub fn Play.add(edit self, take speech: Speech) -> Int {
  if @speeches.size() >= max_speeches { fail Rejection.play_full }
  @grow_by(speech.bytes())
  number = @speeches.size() + 1
  @speeches.insert(number, speech)
  number
}

fn Play.grow_by(edit self, bytes: Int) {
  if @bytes + bytes > max_bytes { fail Rejection.play_full }
  @bytes += bytes
}
