// Divides a speech into captions, and moves the breaks between them.
import ./breaks { width_of }
import ./rejection { Rejection }
import ./script { Passage }
import ./wording { are_words, decoded, words_in }

pub data Caption {
  passage: Size,            // how many of the speech's pauses come before it
  original: List<Text>,     // what the actors say meanwhile
  translation: List<Text>,  // what the audience reads
}

pub fn Caption.text(self) -> Text { @translation.join(" ") }

// The text that the stage is proved to put on the screen.
pub spec fn Caption.shown(self) -> [u8] { @translation.join(" ") }

// The words that the audience reads in these captions, one after another.
pub spec fn words_read(captions: [Caption]) -> [List<Int>] {
  captions.flat_map(caption => words_in(caption.shown()))
}

spec fn words_of(captions: [Caption]) -> [Text] {
  captions.flat_map(caption => caption.translation)
}

spec fn originals_of(captions: [Caption]) -> [Text] {
  captions.flat_map(caption => caption.original)
}

pub spec fn of_passage(captions: [Caption], number: Int) -> [Caption] {
  captions.filter(caption => caption.passage == number)
}

pub fn divide(passages: [Passage]) -> List<Caption> {
  // A speech's captions contain all its words, in order.
  claim words_of(result) == passages.flat_map(passage => passage.translation)

  // No caption runs past a pause. Each belongs to one passage, whose captions hold just its words.
  claim every caption in result { caption.passage < passages.size }
  claim every i in 0..passages.size { words_of(of_passage(result, i)) == passages[i].translation }

  // The audience never gets an empty caption, or one that's too wide for the screen.
  claim every caption in result {
    caption.translation.size > 0 and width_of(caption.translation) <= 60
  }

  var captions = List<Caption>()
  for number, passage in passages {
    invariant every caption in captions { caption.passage < number }
    invariant every i in 0..number { words_of(of_passage(captions, i)) == passages[i].translation }

    captions.append(divide_passage(number, passage))
  }

  captions
}

fn divide_passage(number: Size, passage: Passage) -> List<Caption> {
  claim words_of(result) == passage.translation
  claim every caption in result { caption.passage == number }
  claim every caption in result {
    caption.translation.size > 0 and width_of(caption.translation) <= breaks.max_width
  }

  runs = breaks.into_runs(passage.translation)
  whole = WordCounts { original: passage.original.size, translation: passage.translation.size }
  var captions = List<Caption>(), translated = 0, start = 0
  for at, run in runs {
    invariant words_of(captions) == runs[..at].flat_map(done => done)

    translated += run.size
    end = whole.original_for(translated)
    captions.push(Caption {
      passage: number,
      original: passage.original[start..end],
      translation: run,
    })

    start = end
  }

  captions
}

data WordCounts { original: Int, translation: Int }

// How many of a passage's original words go with its first `translated` words. Nothing says which
// words translate which, so each caption gets the same share of both languages.
fn WordCounts.original_for(self, translated: Int) -> Int {
  (translated * @original).ceil_div(@translation)
}

// ## Moving a break

// Ends the caption at this index after `count` translated words. The next caption gets the rest.
pub fn move_break(edit captions: [Caption], at: Int, count: Int) {
  require 0 <= at < captions.size
  claim succeeds == can_break(old captions, at, count)
  claim if fails or count == (old captions)[at].translation.size { captions == old captions }
  claim if succeeds { is_moved(old captions, captions, at, count) }

  // Whatever is asked, no word is lost or crosses a pause, and the captions still fit the screen.
  claim have_same_words(old captions, captions)
  claim if all_fit(old captions) { all_fit(captions) }

  first = captions[at]
  second = captions.get(at + 1) else fail Rejection.break_last
  if count == first.translation.size { return }
  if first.passage != second.passage { fail Rejection.break_pause }

  translation = first.translation + second.translation
  if not (0 < count < translation.size) { fail Rejection.break_empty }
  if not (breaks.fits(translation[..count]) and breaks.fits(translation[count..])) {
    fail Rejection.break_wide
  }

  // The share is counted from the passage's start, as it was when the speech was divided. The two
  // captions alone would round differently. The other breaks follow the same proportion, so the
  // cut falls within these two.
  whole = word_counts(captions, first.passage)
  earlier = word_counts(captions[..at], first.passage)
  cut = whole.original_for(earlier.translation + count) - earlier.original

  original = first.original + second.original
  passage = first.passage
  captions[at] = Caption { passage, original: original[..cut], translation: translation[..count] }
  captions[at + 1] = Caption {
    passage,
    original: original[cut..],
    translation: translation[count..],
  }

  proof keeps_words(old captions, captions, at, count)
}

// Counts only the captions that belong to this passage.
fn word_counts(captions: [Caption], passage: Size) -> WordCounts {
  var counts = WordCounts { original: 0, translation: 0 }
  for caption in captions {
    if caption.passage != passage { continue }
    counts.original += caption.original.size
    counts.translation += caption.translation.size
  }

  counts
}

// ## What moving a break has to do

// A break can stay where it is. It can move unless it's at a pause, or a caption wouldn't fit.
pub spec fn can_break(captions: [Caption], at: Int, count: Int) -> Bool {
  first = captions.get(at) else return false
  second = captions.get(at + 1) else return false
  words = first.translation + second.translation
  count == first.translation.size
    or (first.passage == second.passage
      and 0 < count < words.size
      and width_of(words[..count]) <= 60
      and width_of(words[count..]) <= 60)
}

// Whether the caption at this index now has `count` words, having traded only with the next one.
pub spec fn is_moved(before: [Caption], after: [Caption], at: Int, count: Int) -> Bool {
  after.size == before.size
    and 0 <= at < before.size - 1
    and after[at].translation.size == count
    and after[..at] == before[..at]
    and after[at + 2..] == before[at + 2..]
    and have_same_words(before[at..at + 2], after[at..at + 2])
}

// In both languages, in the same order, and between the same pauses.
pub spec fn have_same_words(before: [Caption], after: [Caption]) -> Bool {
  words_of(after) == words_of(before)
    and originals_of(after) == originals_of(before)
    and every i: Int {
      words_of(of_passage(after, i)) == words_of(of_passage(before, i))
        and originals_of(of_passage(after, i)) == originals_of(of_passage(before, i))
    }
}

pub spec fn all_fit(captions: [Caption]) -> Bool {
  every caption in captions {
    caption.translation.size > 0 and width_of(caption.translation) <= 60
  }
}

// ## Lemmas

// Captions that hold real words read as those words, and are as wide as `divide` took them to be.
pub proof fn read_as_written(captions: [Caption]) {
  require are_words(words_of(captions)), every caption in captions { caption.translation.size > 0 }
  claim words_read(captions) == decoded(words_of(captions))
  claim every caption in captions {
    words_in(caption.shown()).size > 0
      and utf8_chars(caption.shown()).size == width_of(caption.translation)
  }

  if captions.last() is some(last) {
    earlier = captions[..captions.size - 1]
    read_as_written(earlier)
    wording.joined_words_read_back(last.translation)
  }
}

// If the two captions keep their words between them, so does the whole speech.
proof fn keeps_words(before: [Caption], after: [Caption], at: Int, count: Int) {
  require is_moved(before, after, at, count)
  claim have_same_words(before, after)

  keeps_words_within(before[..at], before[at..at + 2], after[at..at + 2], before[at + 2..])
}

proof fn keeps_words_within(head: [Caption], before: [Caption], after: [Caption], tail: [Caption]) {
  require have_same_words(before, after)
  claim have_same_words(head + before + tail, head + after + tail)
}
