# Notes

## Open questions
- Should rule 8 be mended for a few rare margins, or should README.md give them as a limit? Some patterned top margins stay though they lie on no boundary. One is on the 2 by 2 pages of seed 928, with boundaries of `o`. It has three lines on top, which repeat a blank, `o` and `+7`, a left side of `X`, and a right side that repeats ` +-oo`. About 1 in 50,000 borders that were drawn to resemble the map did this, so a long run of the test "whatever a margin is printed in" can find one.

## Rules that must always hold
1. Blank space or a plain straight line never joins two pages, and a page without a convincing match stays separate, unless I join it myself. A line that mixes different letters or digits isn't a plain straight line.
2. Every character on the joined map is exactly where its own page has it.
3. Where pages disagree, nobody picks a winner for me: the spot is marked, and listed with every source.
4. The offsets that were used add up around every loop of neighbors, and I'm told of a loop that doesn't close.
5. Ground that no page covers is shown as a hole, and never as empty land.
6. The names and the order of the files don't change the map.
7. My files are never overwritten, and I never get half a result.
8. A margin that the pages repeat is stripped, whatever characters it's printed in, when the pages that reach across it show map there instead.
9. A line is never taken for margin when the pages that reach across it show that same line as part of their map.
10. A line is never taken for margin when a page alongside shows one of its parcel numbers at the same spot, and no neighbor reaches across it.
11. When margins are detected, spare form feeds and empty lines before or after a page don't change the map.
12. Every decision of mine is kept exactly, or the run is refused.
13. A suggestion joins nothing until I accept it, and adding them all to my decisions is never refused.
14. Repeating a decision is fine, and the order of my decisions doesn't change the map.
15. After a run with `--replace` saves, every result in the folder is from that run, and is what a new folder would have got.
16. Extra lines outside one page's frame never cost another page any of its map.
17. Pages of empty land never cost another page any of its map.
18. Weak matches never overrule stronger ones that fit together without a disagreement.

## Other rules

### Reading pages
- A folder's hidden files and subfolders are skipped. A link in a folder is refused if it leads out of that folder. The message says which link it is, and that it can be named on the command line, where it's followed. The runtime's advice about package.stet comes first if the link has an absolute path to another folder of the same name.
- Each code point takes one column, even a wide one, and tabs stop every 8 columns. Other control characters, apart from line ends and form feeds, are refused. Between form feeds, any Unicode white space counts as blanks.
- A page is as wide as its longest line, and shorter lines end in blanks. If trailing blanks were trimmed from all its lines, that ground may show as a hole.

### Margins
- A line isn't a repeated margin unless half of the pages with ink in their middle have it too, so empty pages in a style of their own keep their margin. Nor is it if it's only on several prints of one page, and a page that matches them lacks it.
- Up to three lines in a row that differ from page to page, such as the time of printing, are stripped along with a repeated margin further in.
- A title on a narrower page is the same title if it's centered or flush right, or has a word the same at a smaller indent. One without words has to be centered.
- The pages that reach across a repeated line decide together whether it's margin, so it's also stripped or kept on the pages at the map's edge. A page that has something else there, which its neighbor shows as map, keeps it. A neighbor that has only blanks there doesn't outvote another that shows the line's ink. One or two misprints of up to four characters don't make the line margin, though a straight rule is then left to the guess.
- Rule 10 keeps a repeated line on every page, and any other line on the pages that it runs through. It also applies if neighbors reach across too little of the line to settle it. Rule 8 comes first if they show that the line, or one further in, is margin, even if they only seem to because a page lost a line. A narrower page that ends where its neighbor does has no say on a line whose text is as long on both. A number doesn't count if a page has it twice on the line, just as far apart as the pages are.
- The guess never takes a line that a matching page reaches across and shows, if at most two characters differ in their whole overlap. A page that spans all of the other doesn't count, since it may only have a title or an indent, unless it has the repeated line somewhere else.
- Two pages that match at two offsets a line apart, as when one has lost a line, have no say on each other's margins, except under rule 10 or if I join them. A match that contradicts my joins has no say at all. Two pages that I join corner on corner are prints of one page, so a header that both have isn't taken for map.
- Extra lines go with a frame however many there are, but stay if nothing else is stripped on that side. The frame has to have at least five lines inside, and most pages have to have it. It isn't a frame if they all have the same inside it, since it may be a large lot.
- Lines at an edge that are blank on every page are stripped as padding as far as the last one that meets a neighbor's ink. Empty lines at a page's top or bottom don't count as blank lines there. If a page has nothing but its margin, blank lines that no neighbor reaches across are kept as empty land on every page.

### Matching and placing
- A number, word or corner isn't evidence if it's on its page twice or on more than 32 pages, unless the spacing of the next few sets it apart. A number or word that's on its page twice never counts, and nor does one that touches the page's side. Corners less than 3 cells apart count once.
- Pages aren't joined if all that they share is bends within 2 cells of one straight line, as a slanted, dashed line has. Numbers that are all made of the same digit, such as 11 and 1-1, are treated as such bends. Junctions along a line do count.
- When margins are detected, the empty lines before a page aren't counted in judging whether two pages share one line at the same spot of both, because of rule 11.
- A match needs half of the numbers in its overlap to agree, as well as four fifths of the ink. Two pieces aren't joined if most of the ink where they'd overlap differs, and that match isn't suggested either.
- Stronger matches are used first, and those of a page that keeps loops from closing last. If equally strong matches contradict each other, or together would link pages that are to be apart, none of them is used, however many that takes.
- Under rule 18, a match is false if stronger ones contradict it around a loop whose pages don't disagree. It then counts against no page, and comes after all others. That's dropped if the pages would differ less without it, as when one of the stronger matches is false too.

### Decisions and suggestions
- In the decisions, blanks or tabs separate the words, and a line may be indented. A spot may be past both the last line and the last column. A page's end is its last line, even an empty one, and the end of its longest line.
- `alone` can't be kept together with a `join` of that page. That page's matches aren't listed as unused.
- A match is said to be ruled out by my decisions if it contradicts them, or would have fared better without them. Any loop that it leaves open is named too. index.txt has one row for two pages that I join, even if they also match or I say it twice.
- A suggestion names its pages in alphabetical order, and points at a parcel number if they share one. A page isn't suggested if another page has its name.

### Results
- A blank on one page and ink on another is a disagreement. Holes are the uncovered parts of the rectangle around a piece, and are listed as enclosed or at the edge.
- If any page has a `?` or a `!`, that mark becomes a character that no page has, such as `░`. problems.txt names the marks.
- `--out` can't be a link, and the folder that holds it has to exist. Bad input, with exit code 2, comes before a folder that can't be replaced, with 3. If two runs with `--replace` save to one folder at once, one of them may exit with 3.
- A folder is an earlier run's if its index.txt begins with that run's table of pages. Its results are index.txt, problems.txt, the files that the table names, and a suggestions.txt that has nothing but suggestions, each below its comment. Any but index.txt may be missing. A link or a subfolder is never a result.
- A result only counts as an input if the command line names it or its folder, directly or through a link. A link to it in a folder of pages doesn't keep it from being replaced.
