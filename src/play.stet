// The play: its speeches, numbered from 1 with no gaps, each divided into captions.
import server/store
import ./captions { Caption }
import ./rejection { Rejection }

// These are several times what the whole Oresteia needs.
const max_speeches = 5_000
const max_bytes = 2_000_000

pub data Speech { captions: List<Caption> } where captions.size > 0

// The size of its words in both languages, with a space after each.
fn Speech.bytes(self) -> Int {
  @captions.sum(caption => (caption.original + caption.translation).sum(word => word.size + 1))
}

// Where a caption is. Both numbers count from 1, and it's written as in 12.3.
pub data Position { speech: Int, caption: Int }

pub Position is Ordered, store.Row

pub Position is Shown {
  fn text(self) -> Text { "{@speech}.{@caption}" }
}

// Before the first cue there's no place, and the whole play is ahead.
pub fn Position.is_ahead_of(self, place: Position?) -> Bool {
  if place is some(current) { self > current } else { true }
}

pub spec fn is_earlier(a: Position, b: Position) -> Bool {
  a.speech < b.speech or (a.speech == b.speech and a.caption < b.caption)
}

pub spec fn is_ahead(position: Position, place: Position?) -> Bool {
  if place is some(current) { is_earlier(current, position) } else { true }
}

pub type Play {
  pub readonly speeches: store.Table<Int, Speech> = store.Table(max_rows: max_speeches),
  bytes: Int = 0,
}

pub Play is store.Tables

pub fn Play.new() -> Play { Play {} }

// State.rules proves that every change keeps this true.
pub spec fn Play.has_no_gaps(self) -> Bool {
  every number: Int {
    (@speeches.row(number) is not none) == (1 <= number <= @speeches.size())
  }
}

pub fn Play.speech(self, number: Int) -> Speech {
  @speeches.get(number) else fail Rejection.missing
}

// ## Moving through the play

pub spec fn Play.caption_at(self, position: Position) -> Caption? {
  speech = @speeches.row(position.speech) else return none
  if 1 <= position.caption <= speech.captions.size {
    speech.captions[position.caption - 1]
  } else {
    none
  }
}

pub spec fn Play.has(self, position: Position) -> Bool { @caption_at(position) is not none }

// Whether `position` is ahead of `place`, with no caption between them.
pub spec fn Play.is_just_after(self, position: Position, place: Position?) -> Bool {
  is_ahead(position, place) and every other: Position {
    not (@has(other) and is_ahead(other, place) and is_earlier(other, position))
  }
}

pub fn Play.text_at(self, position: Position) -> Text? {
  claim if @caption_at(position) is some(caption) {
    result is some(text) and text == caption.shown()
  } else {
    result is none
  }

  if not (1 <= position.caption <= @caption_count(position.speech)) { return none }
  @speeches.read(position.speech, speech => speech.captions[position.caption - 1].text())
}

// With no place, this is the play's first caption.
pub fn Play.after(self, place: Position?) -> Position? {
  spec is_in_play = @has_no_gaps() and if place is some(at) { @has(at) }
  claim if is_in_play and result is some(next) { @has(next) and @is_just_after(next, place) }
  claim if is_in_play and result is none {
    every other: Position { not (@has(other) and is_ahead(other, place)) }
  }

  current = place else return @start_of(1)
  if current.caption == @caption_count(current.speech) { return @start_of(current.speech + 1) }
  Position { ..current, caption: current.caption + 1 }
}

pub fn Play.before(self, current: Position) -> Position? {
  spec is_in_play = @has_no_gaps() and @has(current)
  claim if is_in_play and result is some(previous) {
    @has(previous) and @is_just_after(current, previous)
  }

  claim if is_in_play and result is none {
    every other: Position { not (@has(other) and is_earlier(other, current)) }
  }

  if current.caption > 1 { return Position { ..current, caption: current.caption - 1 } }
  earlier = try @start_of(current.speech - 1)
  Position { ..earlier, caption: @caption_count(earlier.speech) }
}

fn Play.start_of(self, speech: Int) -> Position? {
  if @speeches.has(speech) { Position { speech, caption: 1 } } else { none }
}

// A speech that doesn't exist has no captions.
fn Play.caption_count(self, number: Int) -> Int {
  @speeches.read(number, speech => speech.captions.size) else 0
}

// ## Editing

// The speech gets this number, which may be one past the last. Those from there on move down.
pub fn Play.insert(edit self, number: Int, take speech: Speech) {
  // Every other speech is kept, in order.
  spec was = old @speeches
  claim if fails { identical(self, old self) }
  claim if succeeds and (old self).has_no_gaps() {
    @has_no_gaps()
      and @speeches.size() == was.size() + 1
      and @speeches.row(number) == speech
      and every n in 1..=was.size() {
        @speeches.row(if n < number { n } else { n + 1 }) == was.row(n)
      }
  }

  // Renumbering never panics at a missing speech, or at a number that's taken.
  claim before Play.renumber(play, from, to) {
    if (old self).has_no_gaps() { play.can_renumber(from, to) }
  }

  count = @speeches.size()
  if not (1 <= number <= count + 1) { fail Rejection.missing }
  if count >= max_speeches { fail Rejection.play_full }
  @grow_by(speech.bytes())

  for later in reverse number..count + 1 {
    invariant if (old self).has_no_gaps() {
      @speeches.size() == count and every n: Int {
        @speeches.row(n)
          == if n < later { was.row(n) } else if n == later { none } else { was.row(n - 1) }
      }
    }

    @renumber(later, later + 1)
  }

  @speeches.insert(number, speech)
}

pub fn Play.replace(edit self, number: Int, take speech: Speech) {
  claim if fails { identical(self, old self) }
  claim if succeeds {
    @speeches.row(number) == speech and @speeches.differs_only_at(old @speeches, number)
  }

  claim if (old self).has_no_gaps() { @has_no_gaps() }

  @grow_by(speech.bytes() - @speech(number).bytes())
  @speeches.put(number, speech)
}

pub fn Play.remove(edit self, number: Int) {
  // Every other speech is kept, in order.
  spec was = old @speeches
  claim if fails { identical(self, old self) }
  claim if succeeds and (old self).has_no_gaps() {
    @has_no_gaps() and @speeches.size() == was.size() - 1 and every n in 1..was.size() {
      @speeches.row(n) == was.row(if n < number { n } else { n + 1 })
    }
  }

  claim before Play.renumber(play, from, to) {
    if (old self).has_no_gaps() { play.can_renumber(from, to) }
  }

  count = @speeches.size()
  @grow_by(-@speech(number).bytes())

  @speeches.remove(number)
  for later in number + 1..count + 1 {
    invariant if (old self).has_no_gaps() {
      @speeches.size() == count - 1 and every n: Int {
        @speeches.row(n)
          == if n < number or n >= later {
            was.row(n)
          } else if n == later - 1 {
            none
          } else {
            was.row(n + 1)
          }
      }
    }

    @renumber(later, later - 1)
  }
}

// Ends the caption at this position after `count` translated words. The speech keeps its words, so
// the play's size doesn't change.
pub fn Play.move_break(edit self, position: Position, count: Int) {
  spec at = position.caption - 1
  claim if fails { identical(self, old self) }
  claim @speeches.differs_only_at(old @speeches, position.speech)
  claim if (old self).has_no_gaps() { @has_no_gaps() }
  claim if (old @speeches).row(position.speech) is some(before) {
    @speeches.row(position.speech) is some(after)
      and succeeds == captions.can_break(before.captions, at, count)
      and if succeeds {
        captions.is_moved(before.captions, after.captions, at, count)
      }
      and captions.have_same_words(before.captions, after.captions)
      and if captions.all_fit(before.captions) { captions.all_fit(after.captions) }
  } else {
    fails
  }

  speech = @speech(position.speech)
  if not (1 <= position.caption <= speech.captions.size) { fail Rejection.missing }

  var edited = speech.captions
  captions.move_break(edit edited, position.caption - 1, count)

  // The store would write even an unchanged row, which a full disk refuses.
  if edited != speech.captions { @speeches.put(position.speech, Speech { captions: edited }) }
}

spec fn Play.can_renumber(self, from: Int, to: Int) -> Bool {
  @speeches.row(from) is not none and @speeches.row(to) is none
}

fn Play.renumber(edit self, from: Int, to: Int) {
  speech = @speeches.get(from) else panic("the speeches are numbered with no gaps")
  @speeches.remove(from)
  @speeches.insert(to, speech)
}

fn Play.grow_by(edit self, bytes: Int) {
  if @bytes + bytes > max_bytes { fail Rejection.play_full }
  @bytes += bytes
}
