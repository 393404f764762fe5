// Divides a speech into captions.
import ./breaks { width_of }
import ./script { Passage }
import ./wording { are_words, decoded, words_in }

pub data Caption {
  passage: Size,            // how many of the speech's pauses come before it
  original: List<Text>,     // what the actors say meanwhile
  translation: List<Text>,  // what the audience reads
}

pub fn Caption.text(self) -> Text { @translation.join(" ") }

// The text that the stage is proved to put on the screen.
pub spec fn Caption.shown(self) -> [u8] { @translation.join(" ") }

// The words that the audience reads in these captions, one after another.
pub spec fn words_read(captions: [Caption]) -> [List<Int>] {
  captions.flat_map(caption => words_in(caption.shown()))
}

spec fn words_of(captions: [Caption]) -> [Text] {
  captions.flat_map(caption => caption.translation)
}

pub spec fn of_passage(captions: [Caption], number: Int) -> [Caption] {
  captions.filter(caption => caption.passage == number)
}

pub fn divide(passages: [Passage]) -> List<Caption> {
  // A speech's captions contain all its words, in order.
  claim words_of(result) == passages.flat_map(passage => passage.translation)

  // No caption runs past a pause. Each belongs to one passage, whose captions hold just its words.
  claim every caption in result { caption.passage < passages.size }
  claim every i in 0..passages.size { words_of(of_passage(result, i)) == passages[i].translation }

  // The audience never gets an empty caption, or one that's too wide for the screen.
  claim every caption in result {
    caption.translation.size > 0 and width_of(caption.translation) <= 60
  }

  var captions = List<Caption>()
  for number, passage in passages {
    invariant every caption in captions { caption.passage < number }
    invariant every i in 0..number { words_of(of_passage(captions, i)) == passages[i].translation }

    captions.append(divide_passage(number, passage))
  }

  captions
}

// Nothing says which words translate which, so each caption gets the same share of the original's
// words as it has of the translation's.
fn divide_passage(number: Size, passage: Passage) -> List<Caption> {
  claim words_of(result) == passage.translation
  claim every caption in result { caption.passage == number }
  claim every caption in result {
    caption.translation.size > 0 and width_of(caption.translation) <= breaks.max_width
  }

  runs = breaks.into_runs(passage.translation)
  var captions = List<Caption>(), translated = 0, start = 0
  for at, run in runs {
    invariant words_of(captions) == runs[..at].flat_map(done => done)

    translated += run.size
    end = (translated * passage.original.size).ceil_div(passage.translation.size)
    captions.push(Caption {
      passage: number,
      original: passage.original[start..end],
      translation: run,
    })

    start = end
  }

  captions
}

// Captions that hold real words read as those words, and are as wide as `divide` took them to be.
pub proof fn read_as_written(captions: [Caption]) {
  require are_words(words_of(captions)), every caption in captions { caption.translation.size > 0 }
  claim words_read(captions) == decoded(words_of(captions))
  claim every caption in captions {
    words_in(caption.shown()).size > 0
      and utf8_chars(caption.shown()).size == width_of(caption.translation)
  }

  if captions.last() is some(last) {
    earlier = captions[..captions.size - 1]
    read_as_written(earlier)
    wording.joined_words_read_back(last.translation)
  }
}
