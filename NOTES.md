# Notes

## Open questions about the spec
None.

## Rules that must always hold
1. Whoever is listed is within all of the limits that I wrote for them, at every note and leap of their passage, on just my own breaths and the added ones that are shown. So nobody is listed for a note that I said they can't play, or on the strength of a breath that leaves its note shorter than their speed allows.
2. An instrument that can play my phrase is never left off the list. I'm offered pairs only when nobody can manage alone, and then no pair that could do it is left out. With added breaths on, that covers anyone who could manage with some allowed choice of them.
3. An octave shift moves all of a player's passage by the same amount, and I'm always told about it.
4. A shared phrase gives each note to exactly one player, and they hand over at a rest.
5. When I open an instrument, every note that's awkward at the pitch it will really play is marked, and no other is.
6. Nothing that I wrote is skipped or guessed at. A mistake in my file or my phrase is pointed out, and nobody is listed. So every note in a `missing` or `awkward` line either takes effect or gets my file refused, whichever parentheses I use, and a flat step there is never taken for the note B.
7. No added breath breaks a slur, or is drawn between its parentheses.
8. Moving added breaths to bar lines never changes who is listed, in what order, or with how many added breaths. No added breath moves forward, and my own marks and rests never move.
9. The time that a player spends inhaling never counts against their breath, and all the time that they play does.
10. In an opened part, every mark of mine that comes before the player's last note either gives them a breath or is pointed out.

## Other rules
- Each entry in the file has a player of its own, so any two entries may be offered as a pair.
- A pair is listed once for each order of its players. It's ranked by the two players' shifts, awkward notes and added breaths together, and ties follow the file by its first player and then its second.
- A breath mark, a bar line, or a rest before the first note or after the last isn't a place to hand over.
- A player starts a passage with a full breath, and owes nothing to the other player's last note. A rest that's too short to breathe in counts toward the breath, unless a mark or an added breath gives a breath there.
- Added breaths play no part in choosing a shift or a handover, beyond making more of them work.
- A mark that gives no breath is pointed out even to a player who doesn't need one there, or has no `breath` line.
- The hint counts the pairs that Ctrl-T would list only when the list is empty and Ctrl-T would find no soloist.
- Ctrl-X compares the phrase's span with the two ends of a range, even if one of those is a missing note.
- A note may be in two slurs, as in `(5 6)~(6 5)` and `(5 6) (- 5)`. A slur may hold a single note.
- Only `(` and `)` make a slur. Full-width parentheses in the phrase are a mistake.
- Notes are numbered from 1 through the whole phrase. Rests have no number, and tied notes share one.
- Until the phrase has a note, every instrument is listed with its range, and none can be opened.
- A long name is cut off in the list, at about 30 columns of 80, or sooner if the rest of its row needs the room. Opening the entry shows all of it.
- Pitches are shown as C#, Eb, F#, Ab and Bb in every key.
- Pitches go from C0 to B9, and the tempo from 1 to 999. Speeds and seconds go from 0 to 1000, with up to three decimal places, and need their units.
- While the phrase, the key or the tempo has a mistake, even a sharp, a tie or a slur that's only half typed, the mistake takes the place of the list, and Ctrl-X does nothing.
- A `♯` or `♭` that has no digit after it is named by its code, like any other character outside ASCII that gets a phrase refused. So is such a character that comes between an accidental and its digit, though the position given is the accidental's.
- A mistake in the file stops the program from starting, with exit code 1 and the line's number. If Ctrl-R finds one, nobody is listed until the file has been mended and read again. A pipe can be read at the start, but not at Ctrl-R.
- Lines of the file end with LF or CR LF. A line that goes on after a lone CR, a vertical tab, a form feed or another Unicode line break is a mistake, since it could hide a limit.
- `missing` and `awkward` may be repeated, and may name notes outside the range. Any other line that's repeated is a mistake, and so is a repeated name. A note that's both missing and awkward is missing.
