# Notes

## Open questions about the spec
- **What is a camera's shooting order?** It's taken to be the order of that camera's own clock, with frame numbers breaking ties. A camera whose clock was changed partway has to be listed as two cameras.
- **Do clocks drift?** Each clock is taken to be wrong by one fixed amount all day. A SAME clue has a tolerance, which absorbs a little drift.
- **Does a session outlive its connection?** No. The spec speaks of a dialogue, so the server saves nothing and has no accounts.

## Rules that must always hold
1. Pictures from one camera keep their shooting order.
2. A raw file and its companion files always share a new base name, and different pictures never do.
3. A clue that contradicts earlier ones is refused, changes nothing, and I'm shown the clues that it conflicts with. No other clue is called a contradiction.
4. If my clues are true, each clock's real error is within the range that I'm shown.
5. The new names follow every clue that I gave, and what I confirm is what I previewed.
6. The rename list never overwrites one of my listed files, and the reverse list puts every name back.
