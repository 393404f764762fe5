// Divides a speech into captions.
import ./script { Passage }

pub data Caption {
  passage: Size,            // how many of the speech's pauses come before it
  original: List<Text>,     // what the actors say meanwhile
  translation: List<Text>,  // what the audience reads
}

pub fn Caption.text(self) -> Text { @translation.join(" ") }

pub fn divide(passages: [Passage]) -> List<Caption> {
  List.filled_by(passages.size, i => Caption {
    passage: i,
    original: passages[i].original,
    translation: passages[i].translation,
  })
}
