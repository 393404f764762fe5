# Notes

## Rules that must always hold
1. Searching, by `FIND` or by `HEAR`, never changes the caption that the audience sees.
2. A caption never runs past a marked dramatic pause.
3. A speech's captions contain all its words, in order, and each caption is short.
4. Between equally good matches, the nearest one ahead wins.
5. Leaving out the accents on letters never changes what a search finds. One that's a character of its own is a mark.
6. The report tells what the audience really saw, and for how long.
7. A crash loses no speech or cue that was confirmed.
8. The screen is blank or holds the play's caption at its position, and `NEXT` and `BACK` pass over no caption.
9. The speeches are numbered from 1 with no gaps, and don't change during a performance.
10. Blanking a caption and restoring it is never reported as the actors repeating themselves.
11. A caption is too fast exactly when its time on the screen, with its resumptions, falls short. Blank time never counts as reading time.
12. Two spellings with the same sounds get the same reply from `HEAR`, whichever alphabet they're in.
13. `HEAR` scores a caption 100 exactly when the typed sounds come in a row in the original, and end in that caption.
14. Moving a break never loses, adds or reorders a word, in either language.
15. Moving a break changes only the two captions beside it, and every caption keeps its position.
16. Once a check (`STATUS`, `LIST` or `REPORT`) has answered, no command that had reached the server before it takes effect later.
17. Typing a mark inside a word, where there was none, never lowers a caption's score in `FIND`.

## Other rules
- A caption has up to 60 characters, and needs 60 ms a character, but at least a second.
- Until `BREAK` moves its end, a caption ends with a sentence or a clause if one is near, and otherwise a passage's captions are about even. A caption never spans two speeches.
- A mark is still lone with no-break spaces or invisible characters on it, and Greek's question mark counts as `;`. If a word and several lone marks can't all fit one caption, the first gets as many as fit.
- Words are never cut, so a translation with a word of over 60 characters is refused. A no-break space holds two words together, and a language without spaces needs some added. Characters are Unicode code points.
- A pause at either end of a speech, or next to another, is ignored. There's no way to put `|` or `//` in the text itself.
- A speech is paired only at its pauses. Between them, the original is shared among the captions in proportion to their words. So in 80 lines without a pause, a search may be two to six captions out and still score 100.
- `BREAK` can't move a break that's at a pause, since a caption would then run past it (rule 2). That's `ERR break`, though naming such a break where it already is succeeds. A speech's last caption has no break to name.
- `BREAK` shares out the original by the proportion of the whole passage between pauses, and not of the two captions alone. That may leave the second with none of it.
- `BREAK`'s number of words may have any number of digits, and one that's too large is `ERR break`. A position that's too large for `GO` to read is `ERR args`, as it is there.
- The caption on the screen isn't "ahead". Between equally good matches, those after it come first, then the caption itself, and then those before it, nearest first. So a search during a chorus puts the chorus's next repeat first.
- `FIND` compares letters, not sounds. So `τω` doesn't find an edition's `τῶι`, and `ι` typed for a heard `η` or `ει` is a miss. It does take `ł`, `ø`, `œ`, `ß` and the like for `l`, `o`, `oe` and `ss`.
- To `FIND`, Unicode's modifier letters such as `ˊ` and `ʽ` are marks too. A soft hyphen or a zero-width space isn't one, and always counts as nothing.
- `HEAR` takes its letters from the same reading as `FIND`. So `ł`, `ø`, `œ` and `ß` aren't sounds of their own. An accent that's written as a character of its own, such as `΄`, divides a pair as punctuation does, but a modifier letter other than `ʼ` doesn't. A pair's two letters are in one alphabet.
- `HEAR`'s 1 to 100 sounds are counted once repeats have run together, so `alla` is three. A caption with no sound of its own, because its share of the original is empty or only carries on the sound before it, is never offered.
- A line with a control character other than a tab, or with a mark that changes the text's direction, is refused. A blank line gets no reply.
- `NEXT` at the last caption is refused, and leaves it on the screen.
- A cue that wouldn't change the screen isn't recorded, and the caption's time runs on.
- A cue is saved before it's shown, and is refused if it can't be, so the report is always whole. A full or failing disk, or a reserve that runs out, freezes the screen, and even `BLANK` is refused.
- A cue is timed by the machine's clock as its save begins, after any wait for earlier commands. So one save that takes 3 s adds that much to its caption, and a correction of the clock changes the time of the caption that's then on the screen.
- A check waits for the other connections' commands, and for a request that one of them is in the middle of. A cue or a search waits for a check only if it's sent after it on the same connection, since replies come in order.
- A check gets `ERR busy` if a connection that it waits for is still sending 3 s later, or has read no reply for 3 s. Over 64 KiB of waiting lines, or a minute's worth, counts as still sending. If two checks each have a command behind them that the other waits for, one gets `ERR busy` at once.
- If a check finds that a connection was reset, the rest of that connection's commands are dropped.
- When the store is full, `START` and edits that add to the play are refused. A running performance goes on from the store's reserve, which is about 1% of the server's memory: some 2,400 of the widest cues in 64 MB. No command removes old reports, so the cure is more memory or a shorter play.
- A request that runs out of memory gets `ERR busy`, or `ERR unsure` if the store had begun to save it. `INSERT` and `REMOVE` need room for a copy of all the later speeches, so shorten a play that fills the memory from its end.
- A showing and its resumptions are judged together, on the machine's clock, and a true repeat is judged by itself. A caption isn't judged while it's on the screen, and while it's blanked it's judged on its time so far. If the clock was set back so that any one part ended before it began, the whole isn't judged. Time while the server was down counts as time on the screen.
- Reports are kept for good, with the positions and the text that the play had on the night. They're worked out from the saved cues, so today's rules apply to every performance.
- What a projector sends is ignored. One that stops reading is later sent the captions that the network's buffers had room for, which can be hundreds, and only then the present screen. Once it closes its sending side it has gone, and its connection is closed.
- Everyone with the token shares one stage. A projector uses the operator's token, so whoever holds that machine can cue and edit.
