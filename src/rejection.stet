// Why a request was refused. The client gets "ERR", its word and its explanation.
pub table Rejection | explanation: Str {
  login             | "begin with LOGIN and the operator's token"
  unknown           | "there's no such command"
  text              | "a line has to be UTF-8, without control characters"
  long              | "the line is too long, so split the speech"
  args              | "that isn't what this command takes"
  missing           | "there's nothing with that number"
  pair              | "write a speech as ORIGINAL | TRANSLATION"
  empty             | "the original and the translation both need words"
  pauses            | "mark the same pauses in the original and in the translation"
  wide              | "a word of the translation is too wide for a caption"
  play_full         | "the play has no room for this speech"
  performing        | "a performance is running, so END it first"
  preparing         | "no performance is running, so START one first"
  no_play           | "the play has no speeches"
  at_start          | "there's no earlier caption"
  at_end            | "there's no later caption"
  cues_full         | "this performance has had too many cues, so END it and START another"
  words             | "search for between 1 and 20 words"
  sounds            | "search for between 1 and 100 sounds"
  busy              | "the server is too busy, so try again"
  unsaved           | "the change couldn't be saved, and wasn't made"
  unsure            | "the change may not have been saved, so check before you repeat it"
}

// Both kinds of search are refused with the same word.
pub fn Rejection.word(self) -> Str {
  if self is :sounds { "words" } else { @name }
}
