# Who Can Play This Phrase

Type a phrase in numbered notation (jianpu), and the list of your orchestra's instruments narrows to those that can play it. Open one to see its awkward notes marked. If nobody can manage alone, you're offered pairs that hand over at a rest. It can also find the breaths that your wind players need.

    stet build
    tmp/main orchestra.txt

orchestra.txt is a sample of fourteen instruments, whose limits are only illustrations. With it, try these:

| Type | To see |
|-|-|
| `3 3_5_ 6_1'_ 1'_6_ \| 5 b7_6_ 5 0` | Thirteen soloists. The qudi in D goes an octave up, and has a half hole at note 9 |
| `1,, 5,, 1, 0 \| 5' 6' 1'' 2'' \| 5'' -` | A phrase too wide for anyone, shared between a low player and a high one |
| `(3 5 6) 5 - (6 1' 6) 5 - (3 2 3) 1 - -`, and then Ctrl-T | Six more winds join the list, each with a breath added outside the slurs |

## Keys

| Key | What it does |
|-|-|
| Tab | Moves between the phrase, the key and the tempo |
| Up, Down, Enter | Choose from the list, and open |
| Left, Right | Once it's open, show a soloist's other octaves or a pair's other handovers |
| Esc | Goes back to the list |
| Ctrl-X | Says why each of the other instruments can't play the phrase, beginning with its span if that's wider than their range |
| Ctrl-O | Allows any octave shift, one at most, or none |
| Ctrl-T | Turns added breaths on and off |
| Ctrl-R | Reads the orchestra's file again |
| ? | Shows the notation and the keys |
| Ctrl-Q | Quits |

The last six work on every screen. Ctrl-O, Ctrl-T and Ctrl-R go back to the list, since they can change it.

## The notation

The key is the pitch of step 1, such as `D`, `Bb` or `G3`. With no number, it's in the octave that starts at middle C. The tempo is in beats a minute. Spaces between notes are optional. If the phrase is refused for a character outside ASCII, which may be invisible, the message gives its code too, such as U+200B.

| Type | For |
|-|-|
| `1` to `7`, `0` | The steps of the major scale, and a rest. Each lasts a beat |
| `1'`, `5,` | An octave up or down. Repeat the mark for more |
| `#4`, `b7` | A sharp or a flat, for that note alone |
| `5_`, `5__` | Half a beat and a quarter, down to four `_` |
| `5.`, `5..`, `5_t` | Dotted, twice dotted, and one note of a triplet |
| `5 -`, `5~5_` | A beat longer, and a tie |
| `v`, `\|` | A breath mark, and a bar line, which only affects where added breaths go |
| `(5 6 1')` | A slur, inside which no breath is added |

A note is in a slur if any of its digits or dashes is, so `(5 6) -`, `5~(5 6)` and `5 (- 6)` each slur two notes. A slur may cross bar lines, and changes no pitch, length, number or limit. It has to hold a digit, and can't hold a rest, a rest's dash, a `v` or another slur. That, or a parenthesis with no partner, is a mistake whether added breaths are on or off.

## Added breaths

They start off, and the screen says if Ctrl-T would list more soloists, or would list pairs where there's now nobody. With them on, each player may be given breaths that you didn't write. An added breath follows a note, and counts exactly as a `v` there would for that player. None goes inside a held or tied note, or between two notes of one slur. An instrument can play a passage if some choice of them brings it within all of its limits.

A note's room is the time from its start to the start of the next. Among the choices that work, a player gets the one with:
1. the fewest breaths after notes with less than one beat of room;
2. then the fewest after notes with at least one beat but less than two;
3. then the fewest after the other notes;
4. then the latest first breath, then the latest second, and so on.

Each breath then moves back to the line that begins its bar, which is the last `|` before the end of its note, so that it follows the last note before that line. At 60, with a breath of 6 seconds, `5 6 5 6 | 5 6 5 6` has its breath chosen after note 6, and gets it after note 4. A breath stays where it was chosen if:
- it's at a bar line already, with a `|` between the end of its note and the start of the next;
- there's no earlier bar line, or this player has no note before that line;
- that line is inside a held or tied note, or between two notes of one slur;
- the last note before that line has less room than the breath's own note;
- an earlier added breath was chosen in the same bar, or at the line that begins it; or
- the player couldn't last from that line to their next breath, wherever that one ends up, or to the end of their passage.

No breath moves forward, and your own marks and rests never move. Bar lines make no difference to who's listed, in what order, or with how many breaths.

A player's row gives their count, such as `+3 breaths`. Opened, their part shows each as `+v` where it ends up, and a line below the music gives those notes' numbers. Your phrase is never changed. Each player of a pair gets breaths for their own passage, at each handover. Ctrl-X judges each instrument as though it breathed at every place where it may.

## The orchestra's file

    # A line that starts with # is a comment.
    [Qudi in D 曲笛]
    range: A4-B6
    missing: Bb6
    awkward: F C Eb Bb (half hole)
    awkward: G6-B6 (hard to play softly)
    speed: 10 per second
    awkward speed: 4 per second
    leap: 14 semitones
    reset: 0.3 seconds
    breath: 10 seconds
    inhale: 0.25 seconds
    players: 2

Give each flute its own entry. A name has a line to itself, and any square brackets inside it have to pair up, including `【】` and `［］`. Pitches are as they sound, with C4 as middle C, and a note with no octave means that note in all of them. Only `range` is required, and a limit that you leave out doesn't apply. Being exactly at a limit is allowed.

| Line | What it means |
|-|-|
| `range` | The lowest and highest notes |
| `missing` | Notes that can't be played at all |
| `awkward` | Notes that can be played but are marked, with a reason if you like |
| `speed` | The most notes a second, timed from the start of one note to the start of the next |
| `awkward speed` | The same, when either of the two notes is awkward |
| `leap` | The widest step from one note to the next, even across a rest |
| `reset` | A rest of this length excuses any leap |
| `breath` | The longest that the player can go without breathing |
| `inhale` | The shortest rest that gives a breath. Without it, any rest does. A breath mark takes this long from its note |
| `players` | With two or more, the instrument can share a phrase with itself |

For a breath mark, take the time from the start of the marked note to the start of the next, and subtract `inhale`. The mark gives a breath if what's left is at least the shortest note that `speed` allows, which is 0.1 seconds at 10 per second. Nothing is rounded, and `awkward speed` plays no part. With no `speed` line, any time left over is enough. A mark that gives no breath isn't a mistake: the player carries on without one, and their opened part says so below the music, as in "No time to breathe at v after notes 2, 4." That leaves out a mark on their last note. A rest that's long enough gives a breath however short the note before it, marked or not.

Where a mark or an added breath gives a breath, the player stops at the end of that note, or `inhale` before the next note starts, whichever comes first. Only the time until then counts against `breath`. A mark that gives no breath takes nothing off, and nor does one on the last note of a player's passage.

`missing` and `awkward` take pitches, and not steps. A small `b` followed directly by a digit from 1 to 7 looks like a flat step, so it's a mistake there, alone or at either end of a run: write the note as `B5`. Any other pitch may have a small letter, such as `bb4`, `eb6` or a lone `b`, and so may `range` and the key.

A `missing` or `awkward` line may have one reason, after its notes. The reason opens at the line's first `(` or full-width `（`, and ends at the matching parenthesis of the same width. Inside it, parentheses of each width have to pair up among themselves, as in `awkward: F C （半孔 (left hand)）`. Any that don't are a mistake, and so is anything but spaces after the reason: other notes and reasons need a line of their own.

## What's proved

These hold for any instruments and any phrase. They say that an answer is right, and rule out a crash only where they say so. src/notation.stet says what the signs mean, and src/rules.stet says what "within the limits" means.

**The phrase.** This starts once the text has been cut into signs, such as `b7,_` or `~`.
- The notes have exactly the pitches, lengths, rests, breath marks and slurs that the signs call for, and each is numbered at the digit that begins it. Each bar line falls at the time where it was typed.
- The signs are refused exactly when a `-`, `~`, `v` or parenthesis is out of place, a slur holds a rest or its dash, or a note is outside C0 to B9.

**The search.** This starts from instruments that have already been read.
- Whoever is suggested is within all of their limits on range, missing notes, speed, leaps and breath, with one octave shift for their whole passage. A breath mark counts only if it leaves its note as long as their speed asks, for a soloist, a pair and their alternatives alike.
- The time that a breath takes from a note doesn't count against `breath`, and all the rest of the note does. The last note of a passage counts in full.
- Every instrument that can play the phrase alone is suggested. "Any shift" allows every shift that could work.
- Pairs are suggested only when there's no such instrument, and then every pair that can hand over once at a rest is.
- A pair gives each note to exactly one of its two players, and changes player at a rest.
- Every player who's listed has the smallest shift that suits their notes, upward if there's a tie. A pair has the handover that needs the least shifting, then the most even, and then the earliest.
- The list puts the least shifted first, then the least awkward, then the one that was given the fewest added breaths, and then follows the file.
- A soloist's alternatives are exactly the octaves that they can manage, and a pair's are exactly the rests at which they can hand over.

**Added breaths.** These hold for soloists, pairs and their alternatives.
- With added breaths on, no soloist is left out who could manage with some allowed choice of them, nor any pair when there's no soloist. With them off, none is added.
- A player is within all of their limits on just your breaths and the added ones, where those end up.
- No breath is added between two notes of one slur. That its `+v` is then drawn outside the parentheses is only tested, on every phrase of up to seven signs.
- Moving breaths to bar lines never adds one, loses one or puts two after the same note.
- A breath either stays where it was chosen, or moves back to the line that begins its bar. It stays if it's at a bar line already, if its bar has no line before it, or if that line is inside a note.

It's only tested that the breaths are the best choice, with none that isn't needed, that bar lines play no part in choosing them, and that they move in just the cases given under "Added breaths" above.

**The interface.** This stops short of the keys and the drawing.
- The list is always the search's answer for the phrase, key, tempo, Ctrl-O and Ctrl-T settings and instruments that the program now holds. If any of those can't be read, there's no list.
- Opening an entry starts at the players, notes and shifts that were listed, and whatever is open is within the limits. That Left and Right then reach every alternative is only tested.
- Working out an entry's alternatives can't crash, unless the phrase lasts some 800 million beats.
- In an opened part, each note is given the pitch that it really sounds at, and a mark exactly if that pitch is awkward. Picking out the player's notes, spelling the pitches and numbering the marks are only tested.
- The breath marks that are found to be too short are exactly those before the player's last note at which they get no breath. Showing them below the music is only tested.
- A phrase is found to be wider than an instrument's range only if no octave could bring all of its notes into reach. That Ctrl-X says so whenever it's wider is only tested.

## What's only tested

- **Cutting the text into signs,** and reading the key and the names of pitches. Drawn music is typed and read back, and every text of up to five characters from a small alphabet is compared with a lookup. Each character up to U+FFFF is tried, to see that one which is refused is pointed out, with its code if it's outside ASCII.
- **Reading the file,** which includes that each note listed as missing or awkward takes effect or gets the file refused, and that a flat step is never taken for the note B. Drawn instruments are written out and read back, every letter, accidental and digit is tried as a note, every short run of brackets of either width is tried in a name and a reason, and every kind of line break is tried at each place in a file.
- **Which breaths are added.** The choice is compared with trying every one, written in as a `v`, on random phrases of up to ten notes and on every run of seven short, middling and long notes.
- **The notes that Ctrl-X says run past a breath.** On random phrases, a mark or an added breath has to give the same ones as that breath written out as a rest.
- **Which breaths move to a bar line.** Each reason to stay has examples. On small random phrases, the result is compared with a model that tries every way of moving them, and so are the list and its counts.
- **The keys, and all that's drawn,** which includes choosing a player's signs, stating the shift, and placing the marks, the slurs and each `+v`, and the lines below the music. On small random orchestras, at each Ctrl-O and Ctrl-T setting, a test opens every row, steps through its alternatives and compares the screen with a plain model. The search, the instruments that Ctrl-X names, and the number of soloists or pairs that Ctrl-T would add are compared with that model too. Ctrl-R, Ctrl-O, Ctrl-T, Ctrl-X and ? are tried on every screen.
- **On fixed examples alone:** the beams and octave dots, the wording of mistakes, the span, octave, note and reason that Ctrl-X gives, fitting a row into 80 columns, and reading the file again at Ctrl-R.
- **Size.** A script pastes 10,000 notes into the built program with 100 instruments, with added breaths off and on, which takes it about a second each time. With a rest after every note and thousands of pairs to list or count, it takes two or three.
