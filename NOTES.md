# Notes

## Open questions about the spec
- **May a pair hand over more than once?** The spec says "hand over at a rest", so there is one handover: the first player stops at a rest, and the second plays to the end. A phrase that needs the first player back again gets no pair.
- **Is a leap across a rest still a leap?** It's taken to be, as the stricter reading, unless the instrument's `reset` line says how long a rest frees the player from it.
- **Does a sharp or a flat last to the end of the bar?** Here it belongs to its own note alone, since bar lines are optional and there's no time signature.
- **Are two flutes two players?** Each instrument in the file is taken to have a player of its own. If one person plays several of the flutes, a pair of those may still be offered.

## Rules that must always hold
1. If an instrument is listed as playable, every note and leap of its passage is within the limits that I wrote for it.
2. An instrument that can play my phrase is never left off the list.
3. An octave shift moves all of a player's passage by the same amount, and I'm always told about it.
4. A shared phrase gives each note to exactly one player, and they hand over at a rest.
5. I'm offered pairs only when nobody can manage alone, and then no pair that could do it is left out.
6. When I open an instrument, every note that's awkward at the pitch it will really play is marked, and no other is.
7. Nothing that I wrote is skipped. A mistake in my file or my phrase is pointed out, and nobody is listed on a guess.
