# Surtitles for Wandering Actors

This server runs the surtitles for a Greek play whose actors sometimes skip, repeat or reorder their lines. Before the show, an operator enters each speech with its translation, and the server divides it into short captions. During the show, the operator puts those on the screen one by one. When the actors jump, the operator types a few words that they've just heard, and the server offers the likeliest places. Afterward it reports the path that the actors took, and the captions that went by too fast.

An operator needs the sections down to "When something goes wrong". After them come what's proved, what's only tested, and the fine print.

## Starting the server

Build the server, and start it with a token of your own, which is the crew's password:

    stet build
    OPERATOR_TOKEN=choose-a-long-random-token tmp/main --listen 127.0.0.1:7000 --data data

The data folder holds one play and the record of its performances, and a new folder has an empty play. Nothing is encrypted, so keep the server on the crew's own network.

Connect with any program that sends lines of text, such as `nc 127.0.0.1 7000`. Each request is one line, and its command may be in upper or lower case. Each reply ends with a line that begins with `OK`, or with `ERR` and the reason for the refusal.

## Running an evening

In the examples, you type what follows each `>`. Those in this section are one session, which starts from an empty play.

### Enter the play

Log in, and add each speech as its original, a `|` and its translation. Mark each dramatic pause with `//` in both languages, and no caption will run past it. A position such as `2.1` means speech 2's first caption.

    > LOGIN choose-a-long-random-token
    OK
    > ADD κύριός εἰμι θροεῖν ὅδιον κράτος αἴσιον ἀνδρῶν ἐκτελέων | I have the power to tell of the omen, which sent strong men out on their road.
    CAPTION 1.1 κύριός εἰμι θροεῖν ὅδιον κράτος | I have the power to tell of the omen,
    CAPTION 1.2 αἴσιον ἀνδρῶν ἐκτελέων | which sent strong men out on their road.
    OK speech 1
    > ADD αἴλινον αἴλινον εἰπέ, // τὸ δ᾽ εὖ νικάτω. | Sing sorrow, sorrow, // but let the good prevail.
    CAPTION 2.1 αἴλινον αἴλινον εἰπέ, | Sing sorrow, sorrow, //
    CAPTION 2.2 τὸ δ᾽ εὖ νικάτω. | but let the good prevail.
    OK speech 2
    > ADD τόσον περ εὔφρων ἁ καλά | So kind is the lovely goddess.
    CAPTION 3.1 τόσον περ εὔφρων ἁ καλά | So kind is the lovely goddess.
    OK speech 3
    > ADD αἴλινον αἴλινον εἰπέ, // τὸ δ᾽ εὖ νικάτω. | Sing sorrow, sorrow, // but let the good prevail.
    CAPTION 4.1 αἴλινον αἴλινον εἰπέ, | Sing sorrow, sorrow, //
    CAPTION 4.2 τὸ δ᾽ εὖ νικάτω. | but let the good prevail.
    OK speech 4

**Enter a long speech a sentence or two at a time,** each with its own `ADD`. The two languages are paired only at a speech's pauses, so in a long passage a search can be several captions out.

### Show the captions

`START` begins a performance with a blank screen, and `NEXT` shows each caption in turn. The reply says what the audience sees, and which caption is coming.

    > START
    BLANK
    COMING 1.1 κύριός εἰμι θροεῖν ὅδιον κράτος | I have the power to tell of the omen,
    OK performance 1
    > NEXT
    SHOW 1.1 I have the power to tell of the omen,
    COMING 1.2 αἴσιον ἀνδρῶν ἐκτελέων | which sent strong men out on their road.
    OK performance 1

The projector has a connection of its own, on which it logs in and sends `WATCH`. It's then sent a `SHOW` or `BLANK` line at once, and another at each change. **A projector has to keep its input open after `WATCH`.** Once it closes its sending side, the server takes it to have gone, and closes the connection.

### Find the place again

Now the actors jump ahead. Give `FIND` a few of their words, or give `HEAR` the way that they sounded. Each match has a position and a score out of 100. A search never changes the screen, so use `GO` to show the caption that you choose.

    > FIND ευφρων α καλα
    MATCH 3.1 100 ahead τόσον περ εὔφρων ἁ καλά | So kind is the lovely goddess.
    OK matches 1
    > HEAR toson per efron
    MATCH 3.1 100 ahead τόσον περ εὔφρων ἁ καλά | So kind is the lovely goddess.
    OK matches 1
    > GO 3.1
    SHOW 3.1 So kind is the lovely goddess.
    COMING 4.1 αἴλινον αἴλινον εἰπέ, | Sing sorrow, sorrow, //
    OK performance 1

A chorus matches in each place where it's sung, and the nearest one ahead comes first.

    > FIND ευ νικατω
    MATCH 4.2 100 ahead τὸ δ᾽ εὖ νικάτω. | but let the good prevail.
    MATCH 2.2 100 behind τὸ δ᾽ εὖ νικάτω. | but let the good prevail.
    OK matches 2
    > GO 4.2
    SHOW 4.2 but let the good prevail.
    OK performance 1

### End it, and read the report

Here the first two captions were each up for four seconds, and `END` comes just over a second after the last. At another pace you'll get other times, and perhaps other `FAST` lines.

    > END
    BLANK
    OK preparing
    > REPORT
    BEGAN 2027-01-08T01:29:31.426Z
    PATH 0:00 next 1.1-1.1
    PATH 0:04 skip 3.1-3.1
    PATH 0:08 skip 4.2-4.2
    PATH 0:09 end
    FAST 0:08 4.2 shown 1201ms needed 1500ms but let the good prevail.
    OK performance 1

Each `PATH` line is a run of consecutive captions, with the time since `START` and how it was reached. That may be as the `next` caption, by a `skip` ahead, by going `back` to one not yet shown, or by a jump to `repeat` one. If `BLANK` took a caption down and it's the next to be shown, by `BACK` or by `GO`, its run says `resume` instead.

Each `FAST` line is a caption that had under a second, or under 60 ms a character.

## The commands

| Command | What it does |
|-|-|
| `LOGIN token` | This has to be the first line, or the connection is closed. |
| **In preparation** | |
| `ADD original \| translation` | Adds a speech at the end. |
| `INSERT n …`, `REPLACE n …` | Enters a speech in the same way, but as speech n. |
| `REMOVE n` | Removes speech n. This and `INSERT` renumber the later speeches. |
| `BREAK 12.3 n`, `BREAK 12 n` | Ends that caption after n translated words, by moving words to or from the next one. |
| `START` | Begins a performance, with a blank screen. |
| **In a performance** | |
| `NEXT`, `BACK` | Shows the next or the previous caption. If there's none, it's refused and the screen stays as it is. |
| `GO 12.3`, `GO 12` | Shows that caption, or that speech's first. |
| `BLANK` | Clears the screen and keeps the place. `BACK` restores the caption. |
| `END` | Clears the screen, and returns to preparation. |
| **At any time** | |
| `FIND words` | Lists the eight likeliest positions for up to 20 words, in either language. |
| `HEAR words` | Lists them by how the original sounds. |
| `STATUS` | Says what the audience sees (`SHOW` or `BLANK`), and what's `COMING`. |
| `LIST`, `LIST n` | Lists the captions of the play, or of one speech. |
| `REPORT`, `REPORT n` | Reports on the latest performance, or on number n. |
| `WATCH` | Makes this connection a projector. Whatever it sends after that is ignored. |

**Clear a large play from its end.** Repeating `REMOVE 1` on 5,000 speeches takes minutes and writes gigabytes, since it renumbers all the others each time.

## Mending a caption

A caption ends with a sentence or a clause if one is near, and an abbreviation's full stop counts as a sentence's end. If a caption ends badly, give `BREAK` its position and the number of translated words that it should have. This example starts from an empty play:

    > ADD α | I have long been waiting for Mr. Creon and his guards to come to the gate
    CAPTION 1.1 α | I have long been waiting for Mr.
    CAPTION 1.2 | Creon and his guards to come to the gate
    OK speech 1
    > BREAK 1.1 8
    CAPTION 1.1 α | I have long been waiting for Mr. Creon
    CAPTION 1.2 | and his guards to come to the gate
    OK speech 1
    > BREAK 1.1 1
    ERR break one of the two captions would have over 60 characters

Only that caption and the next one change. The break stays when the speech is renumbered, but `REPLACE` divides the speech afresh.

You get `ERR break` if the caption is its speech's last, or if one of the two would have no translated words or over 60 characters. **A break at a pause can't be moved** either, so use `REPLACE` to put the `//` somewhere else.

## Searching by words or by sound

Use `FIND` when you know the edition's spelling, or what the line means. It looks in both languages, and ignores accents, breathings, case and punctuation. It also ignores Hindi's vowel signs, so it can't tell `रोम` from `राम`.

Use `HEAR` when you only know how the line sounded. It searches only the original, and you can type in Greek or Latin letters. **The sounds are modern Greek's,** so a classical transliteration such as `ailinon eipe` scores less. This example starts from the four speeches of "Running an evening", with no performance running:

    > HEAR elinonipe
    MATCH 2.1 100 ahead αἴλινον αἴλινον εἰπέ, | Sing sorrow, sorrow, //
    MATCH 4.1 100 ahead αἴλινον αἴλινον εἰπέ, | Sing sorrow, sorrow, //
    OK matches 2
    > HEAR ailinon eipe
    MATCH 2.1 72 ahead αἴλινον αἴλινον εἰπέ, | Sing sorrow, sorrow, //
    MATCH 4.1 72 ahead αἴλινον αἴλινον εἰπέ, | Sing sorrow, sorrow, //
    OK matches 2

You needn't divide the words as the edition does, but two letters that you join may be read as a pair. So `το υδωρ` and `toidor` both find `τὸ ὕδωρ`, while `τουδωρ` doesn't, because `ου` is one sound.

## When something goes wrong

- **If a request is refused, it has changed nothing,** unless the reply is `ERR unsure`.
- **After `ERR unsure`, or no reply at all,** check with `STATUS` or `LIST` before you send the request again. If that check gets `ERR busy`, it has told you nothing, so check again.
- **A full or failing disk freezes the screen.** A cue is saved before it's shown, and one that can't be saved is refused, even `BLANK`. Make sure that there's room before the show.
- **If the server stops, start it again on the same folder.** A performance goes on from the same caption.
- **After a crash, a data file that something else has cut short opens as a shorter play.** A crash alone loses nothing that was confirmed, but look at `LIST` if the folder may have been damaged too.

## What's proved

Stet's prover has checked these rules for every input, and not just for those that a test tries.

- **Searching never changes the screen.** A line that begins with `FIND` or `HEAR` is taken as a search or refused, and a search changes nothing that's saved.
- **Captions keep the translation.** When a speech is entered, its captions have just the words that were typed after the `|`, in order. None runs past a `//`, has over 60 characters, or has only spaces and the invisible characters that are listed under "How a speech is divided". That they keep the original's words too is only tested.
- **Moving a break never loses, adds or reorders a word, in either language,** and takes none across a pause. The caption gets the number of words that was asked for, and only it and the next one change. Every caption keeps its position and still fits. Where the original is cut is only tested.
- **In preparation, a break can be moved** unless there's no such caption, or one of the reasons given for `ERR break` applies. A refused move changes nothing.
- **Between equally good matches, the nearest one ahead wins.** `FIND` and `HEAR` each score every caption, and choose the best eight matches, best first and none twice. Which captions match, and with what score, is only tested, apart from `HEAR`'s 100.
- **`HEAR` scores a caption 100 exactly when the typed sounds come in a row in the original and end in it.** Such a caption is left out only for eight others that score 100. Reading letters as sounds, which includes counting a repeated sound once, is only tested.
- **Two spellings that are read as the same sounds get the same reply from `HEAR`.** It accepts 1 to 100 sounds, and no other number.
- **Leaving out accents doesn't change a search.** What's proved is that `FIND` reads each word as the same letters, and `HEAR` a text as the same sounds, with or without the accents, breathings and iota subscripts on the letters. Dividing a text into words for `FIND` is only tested, and so are strokes as in `ł`, and that `FIND` goes by nothing else. An accent that's a character of its own, such as `΄`, counts as punctuation, and so can change a search.
- **Cues land where they should.** `NEXT` and `BACK` pass over no caption, `GO` shows the one that it names, `BLANK` keeps the place, and `BACK` then restores the caption. In a performance, a cue is refused only if there's no such caption or there have been 50,000 cues, and then nothing changes.
- **The screen is blank, or holds the play's caption at its position.** A projector is sent nothing but that screen. That it's kept up to date is only tested.
- **The record tells what was on the screen.** Each change of the screen adds one cue, or the performance's end. No other cue is added, none is changed or removed, and during a performance the screen always agrees with the last one. Each cue, start and end gets the time that the machine's clock gave during its own save.
- **The report follows from that performance's whole record.** The path covers each cue once, in order, and says rightly how each run was reached. A caption that's blanked and restored is a `resume`, and never a `repeat`.
- **A caption is too fast exactly when it had under a second, or under 60 ms a character,** counting its resumptions and not the blanks. It isn't judged while it's on the screen, or if the clock was set back so that a part of its showing ended before it began.
- **The speeches stay numbered with no gaps.** Inserting, replacing or removing one keeps all the others, in order. The play doesn't change during a performance.
- **Nobody can send a command or watch until their token is accepted.**

These rules share three gaps:
- **Most of the way from the typed line to the reply is only tested.** That includes that a line runs the edit or cue that it names, with the numbers that were typed, and that the reply lists the captions, matches or report that were worked out, whole and in order.
- **"The screen" is what the server means to show.** It doesn't know whether a projector showed it. So a caption counts in the report even if the projector was disconnected or had fallen behind.
- **A request can also be refused because the disk or the memory fails it,** as when a full disk freezes the screen.

The rules about the screen, the record and the numbering are proved for a new data folder and for every change to it, including any command that's added later. A folder isn't checked against them when it's opened. The proofs take the word of Stet's libraries, such as the store, and most say nothing of a request that panics or runs out of memory.

Two of the rules are also checked on every change, which isn't saved if it breaks one: the play doesn't change during a performance, and a recorded cue is never changed or removed.

## What's only tested

Everything else is only tested. These are the main parts:
- **Scores** are compared with trying every pairing of words, every reading of their marks, and every stretch of sounds. Tests also cover the table of sounds, and that typing a mark never lowers a score.
- **Where captions break** is tested on examples and on generated speeches. The original's share after `BREAK` is compared with dividing the speech that way at first.
- **Several operators at once** are tested on a simulated network. Those tests show that a check is final for what other connections have sent, or else gives up, and that cues and searches don't wait for another connection's check.
- **Failures** are simulated too. Confirmed edits and cues survive a crash or a power failure, a projector shows only what was saved, and a cue is refused on a full disk.
- **The recorded times** are tested to match the screen's when the clock is corrected or a cue waits for a slow save.
- **The built server** is tested with the largest play, and as memory runs short. Each request is still answered, and cues and searches go on when the store's memory fills up during a performance.

## The fine print

### Limits

A line is UTF-8, and may have 64 KiB. A caption may have 60 characters, a play 5,000 speeches and 2 MB, and a performance 50,000 cues. A `FIND` may have 20 words, and a `HEAR` 100 sounds.

### What a check promises

`STATUS`, `LIST` and `REPORT` are the *checks*. A check is final for every whole line that had reached the server from a logged-in connection, open or closed. Either the reply shows that command's effect, or the command is never carried out. **A line that's still on the network is beyond any check.**

To be final, a check waits for the other connections' commands. It may give up with `ERR busy` if one of those connections keeps sending, or leaves its replies unread. **It also gives up after a minute** if commands are still left, even when they were all sent before it.

### How a speech is divided

Each of `. ! ? … ; ؟ ؛ ۔ । ॥ 。 ！ ？` ends a sentence, and each of `, : — – · ، ， 、` ends a clause, even before a quotation mark that faces either way.

A lone `»`, `!`, `?`, `;` or `:` stays with the word before it, and a lone `«` with the word after it, unless a pause comes between them or they can't fit one caption. A sentence that ends `. »` ends after the `»`. These marks still count as words for the original's share and for `BREAK`, which may part them. **Only single marks are lone, so `».` can begin a caption.** A no-break space before it prevents that.

A no-break space holds two words together, and they count as one for `BREAK`. A word made only of no-break spaces and the invisible characters U+00AD, U+200B to U+200D, U+2060 and U+FEFF is no word, in either language.

A saved speech keeps its captions until you change them. After `BREAK`, the original is shared out again, as if the speech had been divided that way at first. Naming the break that's already there succeeds and changes nothing, even at a pause.

### How `FIND` scores

Each mark inside a word, typed or in the play, counts as nothing or as a space, whichever gives the caption the better score. So `tomorrow` and `to morrow` both find `to-morrow`, and `to-morrow` finds `tomorrow`. An accent that's a character of its own, such as `΄`, is such a mark. Spaces and the dashes `—` and `–` always divide words. **The limit of 20 words counts each mark as a space,** so `don't` is two.

Words score most when they come in order with nothing between them, and a word that shares only its first four letters scores half. If the words span two captions, the later one scores best, since that's where the actors are.

### How `HEAR` scores

What you type and the original are read alike, without case, accents, breathings, iota subscripts or diaereses. Each word is read from the left, taking a pair of letters if it's listed here, and otherwise one. A pair is in one alphabet, and never spans a space or punctuation.

| Sound | Spellings |
|-|-|
| a | α a |
| e | ε αι e |
| i | η ι υ ει οι υι i j y |
| o | ο ω ωι o w |
| u | ου u ou |
| f | β φ f v ph |
| p | π p b |
| t | τ δ t d dh |
| k | κ γ k g c q gh |
| s | σ ς ζ s z |
| th | θ th |
| h | χ h ch kh |
| l, m, n, r | λ l, μ m, ν n, ρ r |

These make two sounds: αυ is a-f, ευ is e-f, ηυ is i-f, γγ and γκ are n-k, ξ and x are k-s, and ψ is p-s. Any other letter or digit is a sound of its own. The sounds then run together across words, pauses, captions and speeches. The same sound several times in a row counts once, and belongs to the caption where it began.

A *slip* is one sound added, dropped or changed. A caption is scored by the fewest slips that turn all your sounds into an unbroken stretch of the play's. The stretch may begin anywhere, but has to end in that caption, on one of your sounds left unchanged. For n sounds, the score is 100 × (n − slips) ÷ n, rounded down, and a caption under 70 isn't offered.

### How a report times a caption

A showing and its resumptions are added up, without the blanks. They get one `FAST` line, with the time at which the first began. A repeat is judged by itself. A caption isn't judged while it's on the screen, and while it's blanked it's judged on its time so far.
