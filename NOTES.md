# Notes

## Open questions
- **Is the caption on the screen "ahead"?** We say no. Between equally good matches, those after it come first, then the caption itself, and then those before it, nearest first. So a search during a chorus puts the chorus's next repeat first.
- **How short is a caption, and how fast is too fast?** The spec gives no numbers. We take 60 characters, and a reading time of 60 ms a character, but at least a second.

## Rules that must always hold
1. Searching never changes the caption that the audience sees.
2. A caption never runs past a marked dramatic pause.
3. A speech's captions contain all its words, in order, and each caption is short.
4. Between equally good matches, the nearest one ahead wins.
5. Leaving out accents never changes what a search finds.
6. The report tells what the audience really saw, and for how long.
7. A crash loses no speech or cue that was confirmed.
