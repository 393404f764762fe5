// Why a request was refused. The client gets "ERR", its word and its explanation.
pub table Rejection | explanation: Str {
  login             | "begin with LOGIN and the operator's token"
  unknown           | "there's no such command"
  text              | "a line has to be UTF-8, without control characters"
  long              | "the line is too long, so split the speech"
  args              | "that isn't what this command takes"
  missing           | "there's nothing with that number"
  pair              | "write a speech as ORIGINAL | TRANSLATION"
  empty             | "the original and the translation both need words"
  pauses            | "mark the same pauses in the original and in the translation"
  wide              | "a word of the translation is too wide for a caption"
  break_last        | "that caption is its speech's last, so no break follows it"
  break_pause       | "that break is at a dramatic pause, and no caption may run past one"
  break_empty       | "one of the two captions would have no translated words"
  break_wide        | "one of the two captions would have over 60 characters"
  play_full         | "the play has no room for this speech"
  performing        | "a performance is running, so END it first"
  preparing         | "no performance is running, so START one first"
  no_play           | "the play has no speeches"
  at_start          | "there's no earlier caption"
  at_end            | "there's no later caption"
  cues_full         | "this performance has had too many cues, so END it and START another"
  words             | "search for between 1 and 20 words"
  sounds            | "search for between 1 and 100 sounds"
  busy              | "the server is too busy, so try again"
  unsaved           | "the change couldn't be saved, and wasn't made"
  unsure            | "the change may not have been saved, so check before you repeat it"
}

// Some reasons share a word, and differ only in their explanations.
pub fn Rejection.word(self) -> Str {
  match self {
    :sounds => "words"
    :break_last | :break_pause | :break_empty | :break_wide => "break"
    else => @name
  }
}
