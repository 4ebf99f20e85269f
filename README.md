# Who Can Play This Phrase

This program is for a composer who writes for a Chinese orchestra. You describe your instruments in a file, and then type a phrase in numbered notation (jianpu). The list narrows to the instruments that can play it, and you can open one to see its awkward notes marked. If nobody can manage alone, you're offered pairs that hand over at a rest. The program can also find the breaths that your wind players need.

## Try it

Build the program, and start it with orchestra.txt, which is a sample of fourteen instruments. Their limits are only illustrations.

    stet build
    tmp/main orchestra.txt

It starts in the key of D, at 80 beats a minute, with any octave shift allowed. Type or paste this phrase:

    3 3_5_ 6_1'_ 1'_6_ | 5 b7_6_ 5 0

Thirteen instruments can play it. Each row says how far the phrase has to be shifted for that instrument, and how many of its notes are then awkward.

    ╭ Who can play this phrase? ───────────────────────────────────────────────────╮
    │ Phrase 3 3_5_ 6_1'_ 1'_6_ | 5 b7_6_ 5 0                                      │
    │ Key 1= D     Tempo 80    Octaves any shift                  11 notes, F#4–D5 │
    │ Added breaths off                                                            │
    ╰──────────────────────────────────────────────────────────────────────────────╯
     13 of 14 can play it
     Xiao in G 箫                   as written
     Soprano sheng 高音笙           as written
     Pipa 琵琶                      as written
     Erhu 二胡                      as written
     Zhonghu 中胡                   as written
     Zhongruan 中阮                 as written      ! 6 awkward
     Bangdi in G 梆笛               1 octave up
     Qudi in C 曲笛                 1 octave up
     Gaohu 高胡                     1 octave up
     Gehu 革胡                      1 octave down
     Bangdi in A 梆笛               1 octave up     ! 1 awkward
     Qudi in D 曲笛                 1 octave up     ! 1 awkward
     Suona in D 唢呐                1 octave up     ! 1 awkward
    ? help  ctrl+q quit  enter open  ctrl+x why not  ctrl+o octaves  ctrl+r reread

Press Down until you reach the Qudi in D, and then press Enter. Below each digit is the pitch that the qudi will play, and the ninth note is marked because it needs a half hole.

    ╭ Solo ────────────────────────────────────────────────────────────────────────╮
    │ Qudi in D 曲笛 plays notes 1–11, 1 octave up (1=D5).                         │
    │ ──────────────────────────────────────────────────────────────────────────── │
    │ Qudi in D 曲笛                                                               │
    │ Limits: A4–B6, 10 notes a second, leaps of 14 semitones, 10 s a breath       │
    │                                                                              │
    │               ·  ·                                                           │
    │ 3   3   5  6  1  1  6  │ 5  b7 6  5  0                                       │
    │     ─   ─  ─  ─  ─  ─       ── ─                                             │
    │ F#5 F#5 A5 B5 D6 D6 B5   A5 C6 B5 A5                                         │
    │                             !9                                               │
    │                                                                              │
    │ C6 at !9: half hole                                                          │
    │                                                                              │
    │ escape back                                                                  │
    ╰──────────────────────────────────────────────────────────────────────────────╯

Press Esc to go back, and Ctrl-U to clear the phrase. This next one is too wide for anyone, so you're offered pairs, beginning with the guzheng and a bangdi:

    1,, 5,, 1, 0 | 5' 6' 1'' 2'' | 5'' -

This one is too long for most of the winds to play on one breath. Press Ctrl-T after you type it, and six more of them join the list, each with a breath added outside the slurs:

    (3 5 6) 5 - (6 1' 6) 5 - (3 2 3) 1 - -

Ctrl-Q quits. The program saves nothing, and never changes your file.

## Describe your own instruments

Write a text file with an entry like this for each instrument, and start the program with that file's name. Give each flute its own entry. If you change the file while the program is running, press Ctrl-R.

    # A line that starts with # is a comment.
    [Qudi in D 曲笛]
    range: A4-B6
    missing: Bb6
    awkward: F C Eb Bb (half hole)
    awkward: G6-B6 (hard to play softly)
    speed: 10 per second
    awkward speed: 4 per second
    leap: 14 semitones
    reset: 0.3 seconds
    breath: 10 seconds
    inhale: 0.25 seconds
    players: 2

A name has a line to itself. Pitches are as they sound, with C4 as middle C, and a note with no octave means that note in all of them. Only `range` is required, and a limit that you leave out doesn't apply. Being exactly at a limit is allowed.

| Line | What it means |
|-|-|
| `range` | The lowest and highest notes |
| `missing` | Notes that can't be played at all |
| `awkward` | Notes that can be played but are marked, with a reason if you like |
| `speed` | The most notes a second, timed from the start of one note to the start of the next, so it doesn't limit the last |
| `awkward speed` | The same, when either of the two notes is awkward |
| `leap` | The widest step from one note to the next, even across a rest |
| `reset` | A rest of this length excuses any leap |
| `breath` | The longest that the player can go without breathing |
| `inhale` | The shortest rest that gives a breath. Without it, any rest does. A breath mark takes this long from its note |
| `players` | With two or more, the instrument can share a phrase with itself |

## Type a phrase

The key is the pitch of step 1, such as `D`, `Bb` or `G3`. With no number, it's in the octave that starts at middle C. The tempo is in beats a minute. Spaces between notes are optional.

| Type | For |
|-|-|
| `1` to `7`, `0` | The steps of the major scale, and a rest. Each lasts a beat |
| `1'`, `5,` | An octave up or down. Repeat the mark for more |
| `#4`, `b7` | A sharp or a flat, for that note alone |
| `5_`, `5__` | Half a beat and a quarter, down to four `_` |
| `5.`, `5..`, `5_t` | Dotted, twice dotted, and one note of a triplet |
| `5 -`, `5~5_` | A beat longer, and a tie |
| `v` | A breath mark |
| `(5 6 1')` | A slur, inside which no breath is added |

A bar line is typed as `|`. It only affects where added breaths go.

## Keys

| Key | What it does |
|-|-|
| Tab | Moves between the phrase, the key and the tempo |
| Up, Down, Enter | Choose from the list, and open |
| Left, Right | Once it's open, show a soloist's other octaves or a pair's other handovers |
| Esc | Goes back to the list |
| Ctrl-X | Says why each of the other instruments can't play the phrase, beginning with its span if that's wider than their range |
| Ctrl-O | Allows any octave shift, one at most, or none |
| Ctrl-T | Turns added breaths on and off |
| Ctrl-R | Reads the orchestra's file again |
| ? | Shows the notation and the keys |
| Ctrl-Q | Quits |

The last six work on every screen. Ctrl-O, Ctrl-T and Ctrl-R go back to the list, since they can change it.

## What's listed

Every instrument that can play the whole phrase is listed, with the smallest octave shift that suits it. If it could go equally far up or down, it goes up. The least shifted come first, then those with the fewest awkward notes, and then those with the fewest added breaths. Ties follow the order of your file.

Pairs are listed only when nobody can manage alone. A pair hands over once: the first player stops at a rest, and the second plays to the end. Each has their own shift. You're shown the handover that needs the least shifting, then the one that divides the notes most evenly, and then the earliest.

## Added breaths

Added breaths start off, and the screen says if Ctrl-T would list more soloists, or would list pairs where there's now nobody. With them on, each player may be given breaths that you didn't write. An added breath follows a note, and counts exactly as a `v` there would for that player. None goes inside a held or tied note, or between two notes of one slur. An instrument can play a passage if some choice of them brings it within all of its limits.

A player's row gives their count, such as `+3 breaths`. Opened, their part shows each as `+v` where it ends up, and a line below the music gives those notes' numbers. Your phrase is never changed. Each player of a pair gets breaths for their own passage, at each handover. Ctrl-X judges each instrument as though it breathed at every place where it may.

## Fine points

You can leave this section until an answer surprises you.

### When a mark gives a breath

For a breath mark, take the time from the start of the marked note to the start of the next, and subtract `inhale`. The mark gives a breath if what's left is at least the shortest note that `speed` allows, which is 0.1 seconds at 10 per second. Nothing is rounded, and `awkward speed` plays no part. With no `speed` line, any time left over is enough. A mark that gives no breath isn't a mistake: the player carries on without one, and their opened part says so below the music, as in "No time to breathe at v after notes 2, 4." That leaves out a mark on their last note. A rest that's long enough gives a breath however short the note before it, marked or not.

Where a mark or an added breath gives a breath, the player stops at the end of that note, or `inhale` before the next note starts, whichever comes first. Only the time until then counts against `breath`. A mark that gives no breath takes nothing off, and nor does one on the last note of a player's passage.

### Where added breaths go

A note's room is the time from its start to the start of the next. Among the choices that work, a player gets the one with:
1. the fewest breaths after notes with less than one beat of room;
2. then the fewest after notes with at least one beat but less than two;
3. then the fewest after the other notes;
4. then the latest first breath, then the latest second, and so on.

Each breath then moves back to the line that begins its bar, which is the last `|` before the end of its note, so that it follows the last note before that line. At 60, with a breath of 6 seconds, `5 6 5 6 | 5 6 5 6` has its breath chosen after note 6, and gets it after note 4. A breath stays where it was chosen if:
- it's at a bar line already, with a `|` between the end of its note and the start of the next;
- there's no earlier bar line, or this player has no note before that line;
- that line is inside a held or tied note, or between two notes of one slur;
- the last note before that line has less room than the breath's own note;
- an earlier added breath was chosen in the same bar, or at the line that begins it; or
- the player couldn't last from that line to their next breath, wherever that one ends up, or to the end of their passage.

So one breath's move can allow the move of the one before it, and a breath that has to stay holds back only those that need it to move. No breath moves forward, and your own marks and rests never move. Bar lines make no difference to who's listed, in what order, or with how many breaths.

### Slurs and mistakes in the phrase

A note is in a slur if any of its digits or dashes is, so `(5 6) -`, `5~(5 6)` and `5 (- 6)` each slur two notes. A slur may cross bar lines, and changes no pitch, length, number or limit. It has to hold a digit, and can't hold a rest, a rest's dash, a `v` or another slur. That, or a parenthesis with no partner, is a mistake whether added breaths are on or off.

If the phrase is refused for a character outside ASCII, which may be invisible, the message gives its code too, such as U+200B.

### Notes and brackets in the file

`missing` and `awkward` take pitches, and not steps. A small `b` followed directly by a digit from 1 to 7 looks like a flat step, so it's a mistake there, alone or at either end of a run: write the note as `B5`. Any other pitch may have a small letter, such as `bb4`, `eb6` or a lone `b`, and so may `range` and the key.

A `missing` or `awkward` line may have one reason, after its notes. The reason opens at the line's first `(` or full-width `（`, and ends at the matching parenthesis of the same width. Inside it, parentheses of each width have to pair up among themselves, as in `awkward: F C （半孔 (left hand)）`. Any that don't are a mistake, and so is anything but spaces after the reason: other notes and reasons need a line of their own.

Any square brackets inside a name have to pair up too, including `【】` and `［］`.

## What's proved

The compiler proves the statements in this section for any instruments and any phrase. They say that an answer is right, and rule out a crash only where they say so. src/notation.stet says what the signs mean, and src/rules.stet says what "within the limits" means.

**The phrase.** These hold once the text has been cut into signs, such as `b7,_` or `~`.
- The notes have exactly the pitches, lengths, rests, breath marks and slurs that the signs call for, and each is numbered at the digit that begins it. Each bar line falls at the time where it was typed.
- The signs are refused exactly when a `-`, `~`, `v` or parenthesis is out of place, a slur holds a rest or its dash, or a note is outside C0 to B9.

**The search.** These hold once the instruments have been read from the file.
- Whoever is suggested is within all of their limits on range, missing notes, speed, leaps and breath, with one octave shift for their whole passage. A breath mark counts only if it leaves its note as long as their speed asks, for a soloist, a pair and their alternatives alike.
- The time that a breath takes from a note doesn't count against `breath`, and all the rest of the note does. The last note of a passage counts in full.
- Every instrument that can play the phrase alone is suggested. "Any shift" allows every shift that could work.
- Pairs are suggested only when there's no such instrument, and then every pair that can hand over once at a rest is.
- A pair gives each note to exactly one of its two players, and changes player at a rest.
- Every player who's listed has the smallest shift that suits their notes, upward if there's a tie. A pair has the handover that needs the least shifting, then the most even, and then the earliest.
- The list puts the least shifted first, then the least awkward, then the one that was given the fewest added breaths, and then follows the file.
- A soloist's alternatives are exactly the octaves that they can manage, and a pair's are exactly the rests at which they can hand over.

**Added breaths.** These hold for soloists, pairs and their alternatives.
- With added breaths on, no soloist is left out who could manage with some allowed choice of them, nor any pair when there's no soloist. With them off, none is added.
- A player is within all of their limits on just your breaths and the added ones, where those end up.
- No breath is added between two notes of one slur.
- Moving breaths to bar lines never adds one, loses one or puts two after the same note.
- A breath either stays where it was chosen, or moves back to the line that begins its bar. It stays if it's at a bar line already, if its bar has no line before it, or if that line is inside a note.

**The interface.** These are about what the program works out for the screen, before it's drawn.
- The list is always the search's answer for the phrase, key, tempo, Ctrl-O and Ctrl-T settings and instruments that the program now holds. If any of those can't be read, there's no list.
- Opening an entry starts at the players, notes and shifts that were listed, and whatever is open is within the limits.
- Working out an entry's alternatives can't crash, unless the phrase lasts some 800 million beats.
- In an opened part, each note is given the pitch that it really sounds at, and a mark exactly if that pitch is awkward.
- The breath marks that are found to be too short are exactly those before the player's last note at which they get no breath.
- A phrase is found to be wider than an instrument's range only if no octave could bring all of its notes into reach.

## What's only tested

Nothing else is proved. The jobs below are checked by tests, which try many cases but not all of them.

- **Cutting the text into signs is tested,** and so is reading the key and the names of pitches. Random music is typed and read back, and every text of up to five characters from a small alphabet is compared with a lookup. Each character up to U+FFFF is tried, to see that one which is refused is pointed out, with its code if it's outside ASCII.
- **Reading the file is tested.** That includes that each note listed as missing or awkward takes effect or gets the file refused, and that a flat step is never taken for the note B. Random instruments are written out and read back. Every letter, accidental and digit is tried as a note, every short run of brackets of either width is tried in a name and a reason, and every kind of line break is tried at each place in a file.
- **The choice of added breaths is tested,** to see that it's the best, with none that isn't needed, and that bar lines play no part in it. It's compared with trying every choice, written in as a `v`, on random phrases of up to ten notes and on every run of seven short, middling and long notes.
- **Which breaths move to a bar line is tested.** Each reason to stay has examples. On small random phrases, the result is compared with a model that tries every way of moving them, and so are the list and its counts.
- **The keys and all that's drawn are tested.** That includes picking out a player's notes, spelling the pitches, stating the shift, numbering and placing the marks, placing the slurs and each `+v`, and the lines below the music. On small random orchestras, at each Ctrl-O and Ctrl-T setting, a test opens every row, steps through all of its alternatives and compares the screen with a plain model. Every phrase of up to seven signs is drawn, to see that no `+v` falls between a slur's parentheses. Ctrl-R, Ctrl-O, Ctrl-T, Ctrl-X and ? are tried on every screen.
- **What Ctrl-X says is tested, and so is the count of who Ctrl-T would add.** The instruments that Ctrl-X names, and the number of soloists or pairs that Ctrl-T would add, are compared with that same model. On random phrases, a mark or an added breath has to leave the same notes running past a breath as that breath would if it were written out as a rest.
- **Some things are tested on fixed examples alone.** They are the beams and octave dots, the wording of mistakes, the octave, note and reason that Ctrl-X gives, its giving the span whenever that's wider than a range, fitting a row into 80 columns, reading the file again at Ctrl-R, and the examples under "Try it".
- **Size is tested** by a script that pastes 10,000 notes into the built program with 100 instruments, with added breaths off and on. The program takes about a second each time. With a rest after every note and thousands of pairs to list or count, it can take two or three.

To run all of the checks, use `stet prove --thorough` and then `stet test --thorough --scripts`.
