# Notes

## Rules that must always hold
1. Searching, by `FIND` or by `HEAR`, never changes the caption that the audience sees.
2. A caption is short, and never runs past a marked dramatic pause.
3. A speech's captions contain all its words, in order and in both languages, however its breaks are moved.
4. Moving a break changes only the two captions beside it, and every caption keeps its position.
5. The speeches are numbered from 1 with no gaps, and don't change during a performance.
6. The screen is blank or holds the play's caption at its position, and `NEXT` and `BACK` pass over no caption.
7. Between equally good matches, the nearest one ahead wins.
8. Leaving out the accents on letters never changes what a search finds. One that's a character of its own is a mark.
9. Typing a mark inside a word, where there was none, never lowers a caption's score in `FIND`.
10. Two spellings with the same sounds get the same reply from `HEAR`, whichever alphabet they're in.
11. `HEAR` scores a caption 100 exactly when the typed sounds come in a row in the original, and end in that caption.
12. The report tells what the audience really saw, and for how long. Blanking a caption and restoring it is never reported as the actors repeating themselves.
13. A caption is too fast exactly when its time on the screen, with its resumptions, falls short. Blank time never counts as reading time.
14. A crash loses no speech or cue that was confirmed.
15. Once a check (`STATUS`, `LIST` or `REPORT`) has answered, no command that had reached the server before it takes effect later.

## Other rules
These are the ones that neither SPEC.md nor README.md gives.

### Lines and connections
- A line with a control character other than a tab, or with a character that changes the text's direction, is refused. A blank line gets no reply.
- A position that's too large to read is `ERR args`. `BREAK`'s number of words may have any number of digits, and one that's too large is `ERR break`.
- Everyone with the token shares one stage. A projector uses the operator's token, so whoever holds that machine can cue and edit.
- A projector that stops reading is later sent every caption that the network's buffers had room for, which can be hundreds. It only misses those that came after the buffers were full, and then gets the present screen.

### Captions
- Where no sentence or clause ends near, a passage's captions are about even. A caption never spans two speeches.
- Words are never cut, so a translation with a word of over 60 characters is refused, and a language without spaces needs some added. Characters are Unicode code points.
- A pause at either end of a speech, or next to another, is ignored. There's no way to put `|` or `//` in the text itself.
- A mark is still lone with no-break spaces or invisible characters on it, but a mark with an invisible character after it ends no sentence or clause. Greek's question mark counts as `;`. If a word and several lone marks can't all fit one caption, the first gets as many as fit.
- The original is shared among all the captions between two pauses in proportion to their words, after `BREAK` too. That may leave a caption with none of it. In 80 lines without a pause, a search may be two to six captions out and still score 100.

### Searches
- The caption on the screen isn't "ahead". Between equally good matches, those after it come first, then the caption itself, and then those before it, nearest first. So a search during a chorus puts the chorus's next repeat first.
- Both searches take `ł`, `ø`, `œ`, `ß` and the like for `l`, `o`, `oe` and `ss`. A soft hyphen or a zero-width space isn't a mark, and always counts as nothing.
- To `FIND`, Unicode's modifier letters such as `ˊ` and `ʽ` are marks. To `HEAR`, only `ʼ` among them divides a pair, though an accent that's a character of its own, such as `΄`, does.
- `FIND` compares letters, not sounds. So `τω` doesn't find an edition's `τῶι`, and `ι` typed for a heard `η` or `ει` is a miss.
- `HEAR`'s 1 to 100 sounds are counted once repeats have run together, so `alla` is three. A caption with no sound of its own, because its share of the original is empty or only carries on the sound before it, is never offered.

### Cues and reports
- A cue that wouldn't change the screen isn't recorded, and the caption's time runs on.
- A cue is timed by the machine's clock as its save begins, after any wait for earlier commands. So one save that takes 3 s adds that much to its caption, and a correction of the clock changes the time of the caption that's then on the screen. Time while the server was down counts as time on the screen.
- Reports are kept for good, with the positions and the text that the play had on the night. They're worked out from the saved cues, so today's rules apply to every performance.

### Checks
- A check also waits for any request that another connection is in the middle of. A cue or a search waits for a check only if it's sent after it on the same connection, since replies come in order.
- A check gives up if a connection that it waits for is still sending 3 s later, or has read no reply for 3 s. Over 64 KiB of waiting lines counts as still sending. If two checks each have a command behind them that the other waits for, one gets `ERR busy` at once.
- If a check finds that a connection was reset, the rest of that connection's commands are dropped.

### Running out of room
- When the store is full, `START` and edits that add to the play are refused. A running performance goes on from the store's reserve, and the screen freezes if that runs out. It's about 1% of the server's memory, which is some 2,400 of the widest cues in 64 MB. No command removes old reports, so the cure is more memory or a shorter play.
- A request that runs out of memory gets `ERR busy`, or `ERR unsure` if the store had begun to save it. `INSERT` and `REMOVE` need room for a copy of all the later speeches, so shorten a play that fills the memory from its end.
