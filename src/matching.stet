// Scores how well the words that the operator typed match a stretch of the play, for FIND.
import unicode
import ./letters { Word }

const same_word_points = 4
const same_stem_points = 2

// What's lost for each word of the play that comes between two that were heard.
const gap_points = 1

// Words that begin with this many of the same letters nearly match. That allows for an ending that
// was misheard, or that the operator had no time to type.
const stem_letters = 4

const max_pieces = 20

// What the operator typed. Each mark counts as a space toward the limit.
pub type Words = List<Word> where 1 <= it.sum(word => word.size) <= max_pieces

// A run of a typed word's pieces, read as one word. It has the pieces `from..to` of all that were
// typed.
data HeardWord { key: Text, stem: Text?, from: Size, to: Size }

fn HeardWord.new(pieces: [Text], from: Size) -> HeardWord {
  key = pieces.join("")
  stem: Text? = if key.char_count() >= stem_letters {
    unicode.first_graphemes(key, stem_letters)
  } else {
    none
  }

  HeardWord { key, stem, from, to: from + pieces.size }
}

fn HeardWord.points_for(self, key: Str) -> u8 {
  if key == @key { return same_word_points }
  if @stem is some(stem) and key.starts_with(stem) { same_stem_points } else { 0 }
}

// The best points for each number of cuts, which are typed marks that are read as spaces. A cut
// adds a word to share the score among, so more points don't always make the better score.
type Points = [u8; max_pieces]

const no_points: Points = [0; max_pieces]

fn better(take a: Points, b: Points) -> Points {
  for cuts in 0..max_pieces { a[cuts] = max(a[cuts], b[cuts]) }
  a
}

// Item i has the points of the typed pieces before number i, with the cuts between those pieces.
// Most words of the play match nothing, so a tally of new matches stays empty until there is one.
type Tally = List<Points>

fn keep_better(edit tally: Tally, other: Tally) {
  for i, points in other { tally[i] = better(tally[i], points) }
}

fn pass_gap(edit tally: Tally) {
  for edit row in tally {
    for edit points in row { points = max(points, gap_points) - gap_points }
  }
}

// Every way to read what was typed.
data Readings {
  heard: List<HeardWord>,
  word_count: Int,  // with no cuts
  // Item i counts the marks between the first i pieces. The total comes twice, as no mark follows
  // the last piece.
  marks_before: List<Int>,
}

fn Readings.new(typed: Words) -> Readings {
  var heard = List<HeardWord>(), marks_before: List<Int> = [0], marks = 0
  for word in typed {
    for start in 0..word.size {
      for end in start + 1..=word.size {
        heard.push(HeardWord(word[start..end], marks_before.size - 1))
      }

      if start > 0 { marks += 1 }
      marks_before.push(marks)
    }
  }

  marks_before.push(marks)
  Readings { heard, word_count: typed.size, marks_before }
}

fn Readings.new_tally(self) -> Tally { List.filled(@marks_before.size - 1, no_points) }

// To begin a word at a piece that follows a mark takes one more cut.
fn Readings.cut_at(self, piece: Int) -> Int { @marks_before[piece + 1] - @marks_before[piece] }

// Makes the matches that come before a heard word into ones that end with it.
fn Readings.pair(self, word: HeardWord, gain: u8, before: Tally, edit ended: Tally) {
  if ended.is_empty() { ended = @new_tally() }
  cut = @cut_at(word.from)
  edit after = ended[word.to]
  for cuts, points in before[word.from][..@marks_before[word.from] + 1] {
    after[cuts + cut] = max(after[cuts + cut], points + gain)
  }
}

// Adds matches that have just ended to a tally, and returns the best one's score. Each may go on
// from any later piece, since a typed word may be missing from the play.
fn Readings.carry(self, ended: Tally, edit tally: Tally) -> Int {
  if ended.is_empty() { return 0 }

  var earlier = no_points
  for i, points in ended {
    tally[i] = better(tally[i], better(points, earlier))
    cut = @cut_at(i)
    for cuts in 0..=@marks_before[i] {
      earlier[cuts + cut] = max(earlier[cuts + cut], points[cuts])
    }
  }

  var best = 0
  for cuts in 0..=@marks_before[ended.size] {
    best = max(best, 100 * Int(earlier[cuts]) / (same_word_points * (@word_count + cuts)))
  }

  best
}

// Reads one language of the play from its start, and lines the heard words up with it in order
// (a local alignment, as in Smith-Waterman). A match may run across captions and speeches. Each
// mark, typed or in the play, is tried both as nothing and as a space.
pub type Scanner {
  typed: Readings,
  carried: Tally,  // the matches so far, less the gap since each
} where typed.heard.size > 0 and carried.size == typed.marks_before.size - 1

pub fn Scanner.new(heard: Words) -> Scanner {
  typed = Readings(heard)
  Scanner { carried: typed.new_tally(), typed }
}

// Reads the next caption, and returns the score of the best match that ends in it. That's 100 if
// all the heard words come in a row, and 0 if the caption has none of them.
pub fn Scanner.score_next(edit self, caption: Str) -> Int {
  var best = 0
  for word in letters.spaced(caption) {
    pieces = Word.of(letters.find_keys(word)) else continue
    best = max(best, if pieces is [key] { @read_key(key) } else { @read_pieces(pieces) })
  }

  best
}

// Reads a word of the play that has no mark, and returns the score of the best match that it ends.
fn Scanner.read_key(edit self, key: Str) -> Int {
  var ended = Tally()
  for word in @typed.heard {
    gain = word.points_for(key)
    if gain > 0 { @typed.pair(word, gain, @carried, edit ended) }
  }

  pass_gap(edit @carried)
  @typed.carry(ended, edit @carried)
}

// The same for a word with marks, in which any run of pieces may be a word. A match that begins at
// one piece is put by, under the length that the whole word has reached when the match ends.
fn Scanner.read_pieces(edit self, pieces: Word) -> Int {
  whole = pieces.join("")
  var same_word = List<Tally>(), same_stem = List<Tally>(), start = 0, best = 0

  // The matches whose latest word can take in more pieces, as it's a gap or only shares a stem.
  var open = @typed.new_tally()
  for piece in pieces {
    rest = whole.bytes[start..]
    for word in @typed.heard {
      if rest.starts_with(word.key) {
        @put_by(word, same_word_points, start + word.key.size, edit same_word)
      }

      if word.stem is some(stem) and rest.starts_with(stem) {
        @put_by(word, same_stem_points, start + stem.size, edit same_stem)
      }
    }

    pass_gap(edit @carried)
    keep_better(edit open, @carried)
    end = start + piece.size
    for length in start + 1..=end {
      best = max(best, @typed.carry(take_at(edit same_stem, length), edit open))
    }

    keep_better(edit @carried, open)
    best = max(best, @typed.carry(take_at(edit same_word, end), edit @carried))
    start = end
  }

  best
}

fn Scanner.put_by(self, word: HeardWord, gain: u8, length: Int, edit by_length: List<Tally>) {
  by_length.grow_to(length + 1, [])
  @typed.pair(word, gain, @carried, edit by_length[length])
}

fn take_at(edit by_length: List<Tally>, length: Int) -> Tally {
  if length < by_length.size { replace(edit by_length[length], []) } else { [] }
}
