# Surtitles for Wandering Actors

A TCP server that divides a translated play into captions, and finds the place again when the actors skip, repeat or reorder their lines. Afterward it reports the path that they took, and the captions that went by too fast.

## Running it

    stet build
    OPERATOR_TOKEN=choose-a-long-random-token tmp/main --listen 127.0.0.1:7000 --data data

The data folder holds one play and the record of its performances. After a restart, a performance goes on from the same caption. Connect with any line client, such as `nc 127.0.0.1 7000`. Nothing is encrypted, so keep the server on the crew's own network.

Three things can catch an operator out:
- **A full disk freezes the screen.** A cue that can't be saved is refused, even `BLANK`. Check that there's room before the show.
- **Enter a long speech a sentence or two at a time,** each with its own `ADD`. The two languages are paired only at a speech's pauses, so in a long passage a search can be several captions out.
- **A projector has to keep its input open after `WATCH`.** Once it closes its sending side, the server takes it to have gone, and closes the connection.

## A short evening

The operator types the lines that begin with `>`.

    > LOGIN choose-a-long-random-token
    OK
    > ADD κύριός εἰμι θροεῖν ὅδιον κράτος αἴσιον ἀνδρῶν ἐκτελέων | I have the power to tell of the omen, which sent strong men out on their road.
    CAPTION 1.1 κύριός εἰμι θροεῖν ὅδιον κράτος | I have the power to tell of the omen,
    CAPTION 1.2 αἴσιον ἀνδρῶν ἐκτελέων | which sent strong men out on their road.
    OK speech 1
    > ADD αἴλινον αἴλινον εἰπέ, // τὸ δ᾽ εὖ νικάτω. | Sing sorrow, sorrow, // but let the good prevail.
    CAPTION 2.1 αἴλινον αἴλινον εἰπέ, | Sing sorrow, sorrow, //
    CAPTION 2.2 τὸ δ᾽ εὖ νικάτω. | but let the good prevail.
    OK speech 2
    > ADD τόσον περ εὔφρων ἁ καλά | So kind is the lovely goddess.
    CAPTION 3.1 τόσον περ εὔφρων ἁ καλά | So kind is the lovely goddess.
    OK speech 3
    > ADD αἴλινον αἴλινον εἰπέ, // τὸ δ᾽ εὖ νικάτω. | Sing sorrow, sorrow, // but let the good prevail.
    CAPTION 4.1 αἴλινον αἴλινον εἰπέ, | Sing sorrow, sorrow, //
    CAPTION 4.2 τὸ δ᾽ εὖ νικάτω. | but let the good prevail.
    OK speech 4
    > START
    BLANK
    COMING 1.1 κύριός εἰμι θροεῖν ὅδιον κράτος | I have the power to tell of the omen,
    OK performance 1
    > NEXT
    SHOW 1.1 I have the power to tell of the omen,
    COMING 1.2 αἴσιον ἀνδρῶν ἐκτελέων | which sent strong men out on their road.
    OK performance 1
    > FIND ευφρων α καλα
    MATCH 3.1 100 ahead τόσον περ εὔφρων ἁ καλά | So kind is the lovely goddess.
    OK matches 1
    > HEAR toson per efron
    MATCH 3.1 100 ahead τόσον περ εὔφρων ἁ καλά | So kind is the lovely goddess.
    OK matches 1
    > GO 3.1
    SHOW 3.1 So kind is the lovely goddess.
    COMING 4.1 αἴλινον αἴλινον εἰπέ, | Sing sorrow, sorrow, //
    OK performance 1
    > FIND ευ νικατω
    MATCH 4.2 100 ahead τὸ δ᾽ εὖ νικάτω. | but let the good prevail.
    MATCH 2.2 100 behind τὸ δ᾽ εὖ νικάτω. | but let the good prevail.
    OK matches 2
    > GO 4.2
    SHOW 4.2 but let the good prevail.
    OK performance 1
    > END
    BLANK
    OK preparing
    > REPORT
    BEGAN 2027-01-08T01:29:31.426Z
    PATH 0:00 next 1.1-1.1
    PATH 0:04 skip 3.1-3.1
    PATH 0:05 skip 4.2-4.2
    PATH 0:08 end
    FAST 0:04 3.1 shown 1201ms needed 1800ms So kind is the lovely goddess.
    OK performance 1

## The protocol

A request is one line of UTF-8, and its command may be in either case. A reply is any number of tagged lines, and then one that's `OK …` or `ERR word explanation`. A refused request changes nothing. After `ERR unsure`, or no reply at all, check with `STATUS` or `LIST` before you send it again. A position such as `12.3` is speech 12's third caption.

`STATUS`, `LIST` and `REPORT` are final for every whole line that had reached the server from a logged-in connection, open or closed: the reply shows that command's effect, or it's never carried out. **A line that's still on the network is beyond any check.** If another connection keeps sending, or leaves its replies unread, a check may get `ERR busy`, and then tells you nothing. It also gives up after a minute, even on commands that were all sent before it.

| Command | What it does |
|-|-|
| `LOGIN token` | Has to be the first line, or the connection is closed. |
| **In preparation** | |
| `ADD original \| translation` | Adds a speech at the end. Mark each dramatic pause with `//`, in both languages. |
| `INSERT n …`, `REPLACE n …` | The same, but as speech n. |
| `REMOVE n` | Removes speech n. This and `INSERT` renumber the later speeches. |
| `BREAK 12.3 n`, `BREAK 12 n` | Ends that caption after n translated words, by moving words to or from the next one. |
| `START` | Begins a performance, with a blank screen. |
| **In a performance** | |
| `NEXT`, `BACK` | Shows the next or the previous caption. |
| `GO 12.3`, `GO 12` | Shows that caption, or that speech's first. |
| `BLANK` | Clears the screen and keeps the place. `BACK` restores the caption. |
| `END` | Clears the screen, and returns to preparation. |
| **At any time** | |
| `FIND words` | Lists the eight likeliest positions, each with a score out of 100. |
| `HEAR words` | The same, but by how the original sounds. |
| `STATUS` | Says what the audience sees (`SHOW` or `BLANK`), and what's `COMING`. |
| `LIST`, `LIST n` | Lists the captions of the play, or of one speech. |
| `REPORT`, `REPORT n` | Reports on the latest performance, or on number n. |
| `WATCH` | Makes this connection a projector. From then on it only gets a `SHOW` or `BLANK` line, at once and at each change. |

`FIND` looks in both languages, and ignores accents, breathings, case and punctuation. Each mark inside a word, typed or in the play, counts as nothing or as a space, whichever gives the caption the better score. So `tomorrow` and `to morrow` both find `to-morrow`, and `to-morrow` finds `tomorrow`. An accent that's a character of its own, such as `΄`, is such a mark. Spaces and the dashes `—` and `–` always divide words. **The limit of 20 words counts each mark as a space,** so `don't` is two.

Words score most when they come in order with nothing between them, and a word that shares only its first four letters scores half. If the words span two captions, the later one scores best, since that's where the actors are.

In a report, each `PATH` line is a run of consecutive captions, with the time since `START` and how it was reached: as the `next` caption, by a `skip` ahead, by going `back` to one not yet shown, or by a jump to `repeat` one. If `BLANK` took a caption down and it's the next to be shown, by `BACK` or by `GO`, its run says `resume` instead.

A `FAST` line is a caption that had under a second, or under 60 ms a character. A showing and its resumptions are added up, without the blanks, and get one line, with the time at which the first began. A repeat is judged by itself. A caption isn't judged while it's on the screen, and while it's blanked it's judged on its time so far.

A caption ends with a sentence or a clause if one is near. Each of `. ! ? … ; ؟ ؛ ۔ । ॥ 。 ！ ？` ends a sentence, and each of `, : — – · ، ， 、` a clause, even before a quotation mark that faces either way. **An abbreviation's full stop ends a sentence too,** so a caption may end with `Mr.` Use `BREAK` to mend that.

A lone `»`, `!`, `?`, `;` or `:` stays with the word before it, and a lone `«` with the word after it, unless a pause comes between them or they can't fit one caption. Only single marks are lone, so `».` can begin a caption, unless a no-break space comes before it. A sentence that ends `. »` ends after the `»`. These marks still count as words for the original's share and for `BREAK`, which may part them. A word made only of no-break spaces, U+00AD, U+200B to U+200D, U+2060 and U+FEFF is no word, in either language. A saved speech keeps its captions until it's replaced.

A caption has up to 60 characters. The limits are 64 KiB in a line, 5,000 speeches and 2 MB in a play, 20 words in a `FIND`, 100 sounds in a `HEAR`, and 50,000 cues in a performance.

## Moving a break

If a caption ends badly, give `BREAK` its position and the number of translated words that it should have:

    > ADD κύριός εἰμι θροεῖν ὅδιον κράτος αἴσιον ἀνδρῶν ἐκτελέων | I have the power to tell of the happy omen that sent strong men on their road.
    CAPTION 1.1 κύριός εἰμι θροεῖν ὅδιον κράτος | I have the power to tell of the happy
    CAPTION 1.2 αἴσιον ἀνδρῶν ἐκτελέων | omen that sent strong men on their road.
    OK speech 1
    > BREAK 1.1 10
    CAPTION 1.1 κύριός εἰμι θροεῖν ὅδιον κράτος | I have the power to tell of the happy omen
    CAPTION 1.2 αἴσιον ἀνδρῶν ἐκτελέων | that sent strong men on their road.
    OK speech 1
    > BREAK 1.1 1
    ERR break one of the two captions would have over 60 characters

Only that caption and the next one change. Words that a no-break space holds together count as one. The original is shared out again, as if the speech had been divided this way at first. The break stays when the speech is renumbered, but `REPLACE` divides the speech afresh.

You get `ERR break` if the caption is its speech's last, or if one of the two would have no translated words or over 60 characters. **A break at a pause can't be moved** either, so use `REPLACE` to put the `//` somewhere else. Naming the break that's already there succeeds and changes nothing, even at a pause.

## Searching by sound

Use `FIND` when you know the edition's spelling, or what the line means. Use `HEAR` when you only know how it sounded. Type that in Greek or Latin letters, and divide the words anywhere or not at all. `HEAR` searches only the original. In the play above, before `START`:

    > HEAR elinonipe
    MATCH 2.1 100 ahead αἴλινον αἴλινον εἰπέ, | Sing sorrow, sorrow, //
    MATCH 4.1 100 ahead αἴλινον αἴλινον εἰπέ, | Sing sorrow, sorrow, //
    OK matches 2
    > HEAR ailinon eipe
    MATCH 2.1 72 ahead αἴλινον αἴλινον εἰπέ, | Sing sorrow, sorrow, //
    MATCH 4.1 72 ahead αἴλινον αἴλινον εἰπέ, | Sing sorrow, sorrow, //
    OK matches 2

**The sounds are modern Greek's,** so a classical transliteration such as `ailinon eipe` costs slips.

What you type and the original are read alike, without case, accents, breathings, iota subscripts or diaereses. Each word is read from the left, taking a pair of letters if it's listed here, and otherwise one. A pair never spans a space or punctuation.

| Sound | Spellings |
|-|-|
| a | α a |
| e | ε αι e |
| i | η ι υ ει οι υι i j y |
| o | ο ω ωι o w |
| u | ου u ou |
| f | β φ f v ph |
| p | π p b |
| t | τ δ t d dh |
| k | κ γ k g c q gh |
| s | σ ς ζ s z |
| th | θ th |
| h | χ h ch kh |
| l, m, n, r | λ l, μ m, ν n, ρ r |

These make two sounds: αυ is a-f, ευ is e-f, ηυ is i-f, γγ and γκ are n-k, ξ and x are k-s, and ψ is p-s. Any other letter or digit is a sound of its own. The sounds then run together across words, pauses, captions and speeches. The same sound several times in a row counts once, and belongs to the caption where it began.

A *slip* is one sound added, dropped or changed. A caption is scored by the fewest slips that turn all your sounds into an unbroken stretch of the play's. The stretch may begin anywhere, but has to end in that caption, on one of your sounds left unchanged. For n sounds, the score is 100 × (n − slips) ÷ n, rounded down, and a caption under 70 isn't offered.

## What's proved

- **Searching never changes the screen.** A line that begins with `FIND` or `HEAR` is taken as a search or refused, and a search changes nothing that's saved.
- **Captions keep the translation.** When a speech is entered, its captions have just the words that were typed after the `|`, in order. None runs past a `//`, has over 60 characters, or has only spaces and the invisible characters listed above. That they keep the original's words too is only tested.
- **Moving a break never loses, adds or reorders a word, in either language,** and takes none across a pause. The caption gets the number of words that was asked for, and only it and the next one change. Every caption keeps its position and still fits. Where the original is cut is only tested.
- **In preparation, a break can be moved** unless there's no such caption, or one of the reasons given for `ERR break` applies. A refused move changes nothing.
- **Between equally good matches, the nearest one ahead wins.** `FIND` and `HEAR` each score every caption, and choose the best eight matches, best first and none twice. Which captions match, and with what score, is only tested, apart from `HEAR`'s 100.
- **`HEAR` scores a caption 100 exactly when the typed sounds come in a row in the original and end in it.** Such a caption is left out only for eight others that score 100. Reading letters as sounds, which includes counting a repeated sound once, is only tested.
- **Two spellings that are read as the same sounds get the same reply from `HEAR`.** It accepts 1 to 100 sounds, and no other number.
- **Leaving out accents doesn't change a search.** What's proved is that `FIND` reads each word as the same letters, and `HEAR` a text as the same sounds, with or without the accents, breathings and iota subscripts on the letters. That `FIND` goes by those letters alone is only tested, and so are strokes as in `ł`. An accent that's a character of its own, such as `΄`, counts as punctuation, and so can change a search.
- **Cues land where they should.** `NEXT` and `BACK` pass over no caption, `GO` shows the one that it names, `BLANK` keeps the place, and `BACK` then restores the caption. In a performance, a cue is refused only if there's no such caption or there have been 50,000 cues, and then nothing changes.
- **The screen is blank, or holds the play's caption at its position.** A projector is sent nothing but that screen. That it's kept up to date is only tested.
- **The record tells what was on the screen.** Each change of the screen adds one cue, or the performance's end. No other cue is added, none is changed or removed, and during a performance the screen always agrees with the last one. Each cue, start and end gets the time that the machine's clock gave during its own save.
- **The report follows from that performance's whole record.** The path covers each cue once, in order, and says rightly how each run was reached. A caption that's blanked and restored is a `resume`, and never a `repeat`.
- **A caption is too fast exactly when it had under a second, or under 60 ms a character,** counting its resumptions and not the blanks. It isn't judged while it's on the screen, or if the clock was set back so that a part of its showing ended before it began.
- **The speeches stay numbered with no gaps.** Inserting, replacing or removing one keeps all the others, in order. The play doesn't change during a performance.
- **Nobody can send a command or watch until their token is accepted.**

These rules share three gaps:
- **Most of the way from the typed line to the reply is only tested.** That includes that a line runs the edit or cue that it names, with the numbers that were typed, and that the reply lists the captions, matches or report that were worked out, whole and in order.
- **"The screen" is what the server means to show.** It doesn't know whether a projector showed it. So a caption counts in the report even if the projector was disconnected or had fallen behind.
- **A request can also be refused because the disk or the memory fails it,** as when a full disk freezes the screen.

The rules about the screen, the record and the numbering are proved for a new data folder and for every change to it, including any command that's added later. A folder isn't checked against them when it's opened. The proofs take the word of Stet's libraries, such as the store, and most say nothing of a request that panics or runs out of memory.

Two of the rules are also checked on every change, which isn't saved if it breaks one: the play doesn't change during a performance, and a recorded cue is never changed or removed.

## What's only tested

All the rest, which includes:
- scores (against trying every pairing of words, every reading of their marks, and every stretch of sounds), that typing a mark never lowers a score, the table of sounds, where captions break, and the original's share after `BREAK` (against dividing the speech that way at first)
- several operators at once, and that the recorded times match the screen's when the clock is corrected or a cue waits for a slow save
- that confirmed edits and cues survive a crash or a power failure, that a check is final for what other connections have sent, or else gives up, that cues and searches don't wait for another connection's check, and that a projector shows only what was saved
- on the built server, the largest play, that requests are answered as memory runs short, and that cues and searches go on when the store's memory fills up during a performance. A full disk is only simulated, and there a cue is refused.
