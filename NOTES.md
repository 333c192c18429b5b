# Notes

## Open questions
- SPEC.md gives no file format. Pages are taken to be UTF-8 text, with one character to a column.
- SPEC.md doesn't say how much makes a match convincing. A wrong join is taken to be worse than a missed one.

## Rules that must always hold
1. Blank space or a plain straight line never joins two pages, and a page without a convincing match stays separate.
2. Every character on the joined map is exactly where its own page has it.
3. Where pages disagree, nobody picks a winner for me: the spot is marked, and listed with every source.
4. The offsets that were used add up around every loop of neighbors, and I'm told of a loop that doesn't close.
5. Ground that no page covers is shown as a hole, and never as empty land.
6. The names and the order of the files don't change the map.
7. My files are never overwritten, and I never get half a result.
