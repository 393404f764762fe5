// The play: its speeches, numbered from 1 with no gaps, each divided into captions.
import server/store
import ./captions { Caption }
import ./rejection { Rejection }

// These are several times what the whole Oresteia needs.
const max_speeches = 5_000
const max_bytes = 2_000_000

pub data Speech { captions: List<Caption> } where captions.size > 0

// The size of its words in both languages, with a space after each.
fn Speech.bytes(self) -> Int {
  @captions.sum(caption => (caption.original + caption.translation).sum(word => word.size + 1))
}

pub type Play {
  pub readonly speeches: store.Table<Int, Speech> = store.Table(max_rows: max_speeches),
  bytes: Int = 0,
}

pub Play is store.Tables

pub fn Play.new() -> Play { Play {} }

pub fn Play.speech(self, number: Int) -> Speech {
  @speeches.get(number) else fail Rejection.missing
}

// The speech gets this number, which may be one past the last. Those from there on move down.
pub fn Play.insert(edit self, number: Int, take speech: Speech) {
  count = @speeches.size()
  if not (1 <= number <= count + 1) { fail Rejection.missing }
  if count >= max_speeches { fail Rejection.play_full }
  @grow_by(speech.bytes())

  for later in reverse number..count + 1 { @renumber(later, later + 1) }
  @speeches.insert(number, speech)
}

pub fn Play.replace(edit self, number: Int, take speech: Speech) {
  @grow_by(speech.bytes() - @speech(number).bytes())
  @speeches.put(number, speech)
}

pub fn Play.remove(edit self, number: Int) {
  count = @speeches.size()
  @grow_by(-@speech(number).bytes())

  @speeches.remove(number)
  for later in number + 1..=count { @renumber(later, later - 1) }
}

fn Play.renumber(edit self, from: Int, to: Int) {
  speech = @speeches.get(from) else panic("the speeches are numbered with no gaps")
  @speeches.remove(from)
  @speeches.insert(to, speech)
}

fn Play.grow_by(edit self, bytes: Int) {
  if @bytes + bytes > max_bytes { fail Rejection.play_full }
  @bytes += bytes
}
