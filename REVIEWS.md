# Reviews

## 2027-01-08, at 5de6410

Two bugs, both in how `FIND` treats punctuation.

### Bugs

**1. `FIND` misses a word, or puts the wrong caption first, if its apostrophe is left out and its hyphen isn't.**

    > ADD ἐν δόμοις πενθεροῦ | In my father-in-law's house.
    > ADD πατὴρ ἐν οἴκῳ | My father in the house.
    > ADD ἑάλωκεν | He is o'er-ta'en.
    > FIND father-in-laws house
    MATCH 2.1 68 ahead πατὴρ ἐν οἴκῳ | My father in the house.
    MATCH 1.1 62 ahead ἐν δόμοις πενθεροῦ | In my father-in-law's house.
    OK matches 2
    > FIND oer-taen
    OK matches 0

`FIND father in laws house` and `FIND oer taen` get the same replies. The right answers begin with 1.1 at 100 and with 3.1 at 100, since README.md says "Punctuation inside a word of the play can be left out or typed as a space". An operator who takes the first offer shows the wrong caption.

**2. `FIND` misses a word that's typed with punctuation inside it, where the play has none.**

    > ADD ὅτι πατὴρ αὔριον ἥξει | Father comes tomorrow.
    > FIND to-morrow
    OK matches 0
    > FIND ό,τι
    OK matches 0
    > FIND πατ΄ηρ
    OK matches 0

Each should give 1.1 at 100, as `FIND tomorrow`, `FIND οτι` and `FIND πατηρ` do, since README.md says that `FIND` "ignores accents, breathings, case and punctuation". The third has its accent as a character of its own (U+0384), as a dead key can leave it. So it also breaks rule 5 of NOTES.md, "Leaving out accents never changes what a search finds".

### For the owner to decide

Each of these was seen, and may be deliberate.

- **The report doesn't know whether anything was projected.** After the only projector had gone, `NEXT` still answered `SHOW 1.2 two`, and the report counted that caption as read. Time while the server was stopped counts too. Rule 6 says "what the audience really saw". Should `STATUS` or the report say when no projector is connected?
- **`HEAR` takes `αϊ` for `αι`,** as its ticket asks, though modern Greek says a-i. `HEAR aisi` doesn't find `ἀΐσσει`.
- **An editor's bracket changes the sounds.** `HEAR ke nin` doesn't find `κα[ὶ] νῦν`, since a pair never spans punctuation.
- **`HEAR` can't offer a cry that carries on the sound before it.** With the speeches `ὦ Κασσάνδρα` and `ἆ ἆ`, `HEAR a a` gives only the first, at 100. `FIND α α` gives the second.
- **Punctuation that stands alone counts as a word.** `« Je suis le roi de cette ville et de ce pays entier. » Et puis il est parti sans rien dire à personne !` gets a second caption that begins with `»`. `ADD οἴμοι //. | Alas //.` makes a caption of just `.`, and a translation of just a zero-width space makes one that looks empty.
- **`FIND` ignores Hindi's vowel signs.** `FIND रोम` (Rome) gives `राम` (Rama) 100.
- **A data file that's cut short after a crash opens as a shorter play.** With 100 speeches, `kill -9`, and state.1 cut halfway through its data, the server started with 37, and logged only that it had removed 83 bytes. After a clean stop, it refuses such a file with exit code 4. This is the store's way of starting, and a crash alone lost nothing.

The gaps that the owner has already settled are as NOTES.md gives them: a failing disk freezes the screen, a full store refuses `START`, a search in a long passage lands on a nearby caption, `τω` doesn't find `τῶι`, and a projector that closes its sending side is dropped.

### What was tried

All of it on the built server, with no other fault found.

- **Against a separate model:** 300 random speeches, inserted, replaced and removed, with 9,000 `BREAK`s (1,074 moved a break), and 3,000 cues, each followed by a `HEAR`. The server was killed and restarted 42 times along the way.
- **Edges:** lines either side of 64 KiB, zero and huge numbers, bad UTF-8, CRLF, stray pause marks, lunate sigmas, no-break spaces, the 50,001st cue, and half a line left waiting for two minutes.
- **Callers:** wrong and missing tokens, 400 silent strangers at a full listener, and eight operators cueing and searching at once before a projector.
- **The data folder:** each file cut short, changed and deleted, the folder replaced in use and reached through a link, a second server on it, writes that fail, and a full store in 64 MB.
- **Speed:** 2 MB plays of Greek, of pauses, of hyphens and of combining marks. A search took 0.1 to 0.3 s, and at most 2.4 s on a play made only of a ligature that stands for 18 characters. Another operator's cue took at most 5 ms meanwhile.

Changing the machine's clock, a slow disk and a power failure weren't tried.
