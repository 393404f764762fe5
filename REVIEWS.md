# Reviews

## 2027-01-08, at 5de6410

Two bugs, both in how `FIND` treats punctuation.

### Bugs

**1. `FIND` misses a word, or puts the wrong caption first, if its apostrophe is left out and its hyphen isn't.**

    > ADD ἐν δόμοις πενθεροῦ | In my father-in-law's house.
    > ADD πατὴρ ἐν οἴκῳ | My father in the house.
    > ADD ἑάλωκεν | He is o'er-ta'en.
    > FIND father-in-laws house
    MATCH 2.1 68 ahead πατὴρ ἐν οἴκῳ | My father in the house.
    MATCH 1.1 62 ahead ἐν δόμοις πενθεροῦ | In my father-in-law's house.
    OK matches 2
    > FIND oer-taen
    OK matches 0

`FIND father in laws house` and `FIND oer taen` get the same replies. The right answers begin with 1.1 at 100 and with 3.1 at 100, since README.md says "Punctuation inside a word of the play can be left out or typed as a space". An operator who takes the first offer shows the wrong caption.

**2. `FIND` misses a word that's typed with punctuation inside it, where the play has none.**

    > ADD ὅτι πατὴρ αὔριον ἥξει | Father comes tomorrow.
    > FIND to-morrow
    OK matches 0
    > FIND ό,τι
    OK matches 0
    > FIND πατ΄ηρ
    OK matches 0

Each should give 1.1 at 100, as `FIND tomorrow`, `FIND οτι` and `FIND πατηρ` do, since README.md says that `FIND` "ignores accents, breathings, case and punctuation". The third has its accent as a character of its own (U+0384), as a dead key can leave it. So it also breaks rule 5 of NOTES.md, "Leaving out accents never changes what a search finds".

### For the owner to decide

Each of these was seen, and may be deliberate.

- **The report doesn't know whether anything was projected.** After the only projector had gone, `NEXT` still answered `SHOW 1.2 two`, and the report counted that caption as read. Time while the server was stopped counts too. Rule 6 says "what the audience really saw". Should `STATUS` or the report say when no projector is connected?
- **`HEAR` takes `αϊ` for `αι`,** as its ticket asks, though modern Greek says a-i. `HEAR aisi` doesn't find `ἀΐσσει`.
- **An editor's bracket changes the sounds.** `HEAR ke nin` doesn't find `κα[ὶ] νῦν`, since a pair never spans punctuation.
- **`HEAR` can't offer a cry that carries on the sound before it.** With the speeches `ὦ Κασσάνδρα` and `ἆ ἆ`, `HEAR a a` gives only the first, at 100. `FIND α α` gives the second.
- **Punctuation that stands alone counts as a word.** `« Je suis le roi de cette ville et de ce pays entier. » Et puis il est parti sans rien dire à personne !` gets a second caption that begins with `»`. `ADD οἴμοι //. | Alas //.` makes a caption of just `.`, and a translation of just a zero-width space makes one that looks empty.
- **`FIND` ignores Hindi's vowel signs.** `FIND रोम` (Rome) gives `राम` (Rama) 100.
- **A data file that's cut short after a crash opens as a shorter play.** With 100 speeches, `kill -9`, and state.1 cut halfway through its data, the server started with 37, and logged only that it had removed 83 bytes. After a clean stop, it refuses such a file with exit code 4. This is the store's way of starting, and a crash alone lost nothing.

The gaps that the owner has already settled are as NOTES.md gives them: a failing disk freezes the screen, a full store refuses `START`, a search in a long passage lands on a nearby caption, `τω` doesn't find `τῶι`, and a projector that closes its sending side is dropped.

### What was tried

All of it on the built server, with no other fault found.

- **Against a separate model:** 300 random speeches, inserted, replaced and removed, with 9,000 `BREAK`s (1,074 moved a break), and 3,000 cues, each followed by a `HEAR`. The server was killed and restarted 42 times along the way.
- **Edges:** lines either side of 64 KiB, zero and huge numbers, bad UTF-8, CRLF, stray pause marks, lunate sigmas, no-break spaces, the 50,001st cue, and half a line left waiting for two minutes.
- **Callers:** wrong and missing tokens, 400 silent strangers at a full listener, and eight operators cueing and searching at once before a projector.
- **The data folder:** each file cut short, changed and deleted, the folder replaced in use and reached through a link, a second server on it, writes that fail, and a full store in 64 MB.
- **Speed:** 2 MB plays of Greek, of pauses, of hyphens and of combining marks. A search took 0.1 to 0.3 s, and at most 2.4 s on a play made only of a ligature that stands for 18 characters. Another operator's cue took at most 5 ms meanwhile.

Changing the machine's clock, a slow disk and a power failure weren't tried.

## 2027-01-08, second review, at 28d9d51

Three more bugs. The code hasn't changed since the review above, so its two are still open.

### Bugs

**1. `STATUS` and `LIST` can deny a command that's then carried out, so sending it again loses a speech.**

It takes two unanswered commands on one connection. The play is `ADD one | one`, and the same for `two`, `three` and `four`. Each save takes 3 s, with the server run under `strace -f -e trace=fdatasync -e inject=fdatasync:delay_enter=3000000`. The operator sends `REMOVE 4`, and half a second later `REMOVE 1`. Getting no reply, they close the connection, log in again, and check:

    > LIST
    CAPTION 1.1 one | one
    CAPTION 2.1 two | two
    CAPTION 3.1 three | three
    OK speeches 3
    > REMOVE 1
    OK
    > LIST
    CAPTION 1.1 three | three
    OK speeches 1

The first `LIST` showed that `REMOVE 1` hadn't been done, so they sent it again. Both ran, and "two" is gone. That `LIST` should have been final: either it shows just "two" and "three", or the old `REMOVE 1` never runs. README.md says that after "no reply at all, check with `STATUS` or `LIST` before you send it again. They wait for any change that's still being saved."

- **In a show, it puts up the wrong caption.** With the same play and disk, after `START`, the operator sends `NEXT` three times, closes and logs in again. `STATUS` says `SHOW 1.1 one`, and `GO 2` says `SHOW 2.1 two`. Then the projector gets `SHOW 3.1 three`, from the closed connection's last `NEXT`.
- **It can be seen on an ordinary disk.** Send 50 `ADD`s in one write, close, and send `LIST` at once on another connection. In 20 tries of 20, a `LIST` half a second later differed, as `OK speeches 1` and then `OK speeches 50`.

**2. A caption doesn't end with a sentence that ends in German quotation marks, or in Arabic's or Hindi's own punctuation.**

    > ADD α β γ δ | Er sagte: „Begrabt ihn nicht!“ Aber ich werde gehen und Erde auf ihn häufen.
    CAPTION 1.1 α β | Er sagte: „Begrabt ihn nicht!“ Aber ich
    CAPTION 1.2 γ δ | werde gehen und Erde auf ihn häufen.
    OK speech 1

1.1 should end with `nicht!“`, as it does with English quotation marks or none. NOTES.md says that "a caption ends with a sentence or a clause if one is near". `»Begrabt ihn nicht!«` goes wrong in the same way. So do these two translations, which break at the mark once `؟` is changed to `?`, or `।` to `.`:

    من قتل الملك في هذا الليل؟ لا أحد في المدينة يعرف اسم القاتل حتى هذا اليوم
    राजा को किसने मारा था। नगर में कोई भी उस हत्यारे का नाम आज तक नहीं जानता है

No word is lost, and `BREAK` can mend each one by hand.

**3. `FIND` refuses 18 words as over 20, if several have apostrophes.**

    > ADD οὐκ οἶδα | I don't know what he's done and I won't say what I've seen or where they've laid him.
    > FIND I don't know what he's done and I won't say what I've seen or where they've laid him
    ERR words search for between 1 and 20 words

It should give 1.2 at 100, as it does without the apostrophes. README.md allows "20 words in a `FIND`", and says that it ignores punctuation. Few searches are this long.

### For the owner to decide

Each of these was seen, and may be deliberate.

- **Clearing a play from its front is slow.** No command clears it for the festival's next one. `REMOVE 1` over and over took 4 s for 700 speeches, 32 s for 2,000, and 194 s for 5,000 (1.7 MB). That last wrote 7.7 GB, and the store's log reached 1.3 GB before it was rewritten. From the end, the 5,000 took 1.3 s.
- **One slow save can hide a caption that flashed by.** With one save of 3 s, the projector had that cue's caption for 0.2 s, and the report had no `FAST` line. NOTES.md gives this way of timing, but rule 11 goes by "time on the screen".
- **On a slow disk, replies come after the captions.** With saves of 2 s and four quick `NEXT`s, the first reply came at 2 s, and the other three together at 8 s. So the operator's latest `SHOW` was out of date meanwhile.
- **Leaving out spaces can change `HEAR`'s sounds.** For `τὸ ὕδωρ`, `HEAR το υδωρ` gives 100, and `HEAR τουδωρ` nothing. That follows the table of sounds, but README.md says "divide the words anywhere or not at all".
- **A projector that stalls is sent the captions that it missed.** One that read nothing for 400 cues then got all 400. NOTES.md says that it "skips to the present screen", which didn't happen at that size.
- **An abbreviation counts as a sentence's end.** `I have long been waiting for Mr. Creon and his guards to come to the gate` breaks after `Mr.`

### What was tried

All of it on the built server, with no other fault found.

- **The clock,** as the server alone saw it: back 30 s, on an hour, to 1970 and on 80 years, and then put right. Each was tried in a performance, with and without a kill and restart.
- **The disk:** slow syncs, and syncs and writes that fail once or several times. `STATUS`, the projector and the restarted server agreed after each failure.
- **`FIND` against a separate model:** 3,000 phrases from a play with repeated choruses, as written, bare, decomposed and in capitals, each from a new place. The matches at 100 and their order were all right.
- **Old data:** a folder that 8b6a258 left in the middle of a performance, opened by today's server and then given 2,000 `BREAK`s.
- **Callers:** 500 projectors, a 1.7 MB play written before any reply was read, `SIGTERM` while a play was piped in, a line cut off by a close, a `LIST` line sent back as a request, and 150 queued searches beside another operator's cues.
- **Memory:** a performance that used up the store's reserve in 64 MB. `END` still worked, and the server started again in the same memory.
- **Text:** Turkish, Russian, Persian, Hebrew, Japanese and Korean, crasis, Greek's variant letters, and slashes beside a pause mark.

A power failure wasn't tried.
