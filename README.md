# mapjoin

A land registry has parcel maps that were printed as characters across many overlapping pages, and
the page numbers are lost. mapjoin is a command that puts such a map back together. It strips the
margins that the pages repeat, matches the pages by the parcel numbers and boundary corners that
they share, and shows where they disagree. It leaves a page separate if it has no convincing match,
since a wrong join is worse than a missed one.

## Joining a folder of pages

Build the program, and run it on the four pages in the folder demo:

    stet build
    tmp/main demo --out tmp/joined

That prints `4 pages in 2 pieces: 1 disagreement, 1 hole, 0 unused matches`. A *piece* is a group of
pages that were joined, or a single page that wasn't. The largest piece is in tmp/joined/map.txt:

    +---------+----------+--------+-----------+
    |  101    |   102    |  103   |    104    |
    |         +------+---+---+----+--+--------+
    +-----+---+ 1!7  |  108  |  109  |  110   |
    | 105 |   +---+--+----+--+----+--+---+----+
    |     | 106   |  111  |  112  | 113  | 114|
    +-----+--+----+---+---+----+--+-???????????
    |  115   |  116   |  117   |    ???????????
    +--------+--------+--------+----???????????

The `!` marks a *disagreement*, where two pages have different characters at the same spot. Each `?`
is part of a *hole*, which is ground that no page covers.

You can give it any UTF-8 text files, or folders of them. Each file is a page, or several with form
feeds between them, which are named FILE#1, FILE#2 and so on. A part with nothing but blanks and
line ends isn't a page, and gets no number. A file with no ink at all, meaning no character but
blanks, is one empty page, which stays separate.

`--out` names a new or empty folder, or with `--replace` an earlier run's. It gets these files:

| File | What's in it |
|-|-|
| map.txt | It shows the piece with the most pages. |
| separate-N.txt | Each of these shows one of the other pieces. |
| index.txt | It says where each page lies, and the line and column of the page that its map is taken from. Then it lists the joins that were used, and all the text that was stripped as margin. |
| problems.txt | It lists each disagreement, with what every page has there. Then come the holes, the matches that weren't used, and the pages that stay separate. |
| suggestions.txt | It lists likely joins that lack evidence, if there are any. None of them has been used. |

Lines and columns count from 1, and on a page they include its margins. One reason that a match
isn't used is a *loop that doesn't close*: going by the matches from page to page, and back to the
first, ends somewhere else than it began.

The program exits with 0 if there's nothing in problems.txt to look at, 1 if there is, 2 for bad
options or input, and 3 if it can't save. **Even after a 0, look at the end of index.txt,** to see
that nothing but margin was stripped.

The time grows with the size of the pages. On one core, 2,500 framed pages of 80 by 40 took about 5
seconds and 220 MB, and as many of 132 by 60 took about 12 seconds and 600 MB. They took up to twice
as long on a busy machine, and about half as long with `--margins`. Looking for suggestions can
double the time if numbers are reused very often and large pieces stay separate.

## From several pieces to one map

The pages in demo/thin overlap too little for all of them to be joined:

    tmp/main demo/thin --out tmp/thin --replace

That prints `4 pages in 3 pieces: 0 disagreements, 0 holes, 0 unused matches`, and
tmp/thin/suggestions.txt has the likely joins, strongest first:

    # evidence 5: separate-1.txt and separate-2.txt
    join demo/thin/s0 12 15 demo/thin/s1 3 15
    # evidence 2: separate-2.txt and map.txt
    join demo/thin/s1 6 7 demo/thin/s2 6 39

Check each by eye, since a reused number or a common corner can mislead. Line 12, column 15 of s0
and line 3, column 15 of s1 both begin the number 108, and the second join is at a corner. Copy the
lines that you accept to a file of your own, outside the folders of the pages and the results, and
run again:

    cat tmp/thin/suggestions.txt >> tmp/decisions
    tmp/main demo/thin --out tmp/thin --replace --decisions tmp/decisions

That prints `4 pages in 1 piece: 0 disagreements, 0 holes, 0 unused matches`. tmp/thin/map.txt is
now the whole map, and the separate pieces and suggestions.txt are gone. If pieces are left, add any
new suggestions, or joins that you see yourself, and repeat. A wrong join usually shows up as
disagreements in problems.txt.

A match is suggested if it's between two pieces, has evidence of at least 2 and fails only for being
under the minimum (see `--min-evidence`). It's skipped if the suggestions above it already link
those pieces, or if with them it would break a decision.

## Decisions

`--decisions FILE` names a file that has one decision on each line, in any order. Blank lines, and
lines that begin with `#`, are skipped. Pages are named as in index.txt. Put a name that has blanks
in double quotes, and double any quote in it, as in `"pages/the ""old"" mill"`.

| Decision | What it says |
|-|-|
| `join A LINE COLUMN B LINE COLUMN` | These two spots are the same ground. A spot may be one past its page's end, if the pages only touch. The join needs no evidence and outranks every match. index.txt lists it as `decided`. |
| `apart A B` | These pages are never in one piece, even through others. Stronger matches are used first, and equally strong ones that compete aren't used. |
| `alone A` | This page is matched with nothing, and stays separate. |

problems.txt lists each match that a `join` or an `apart` rules out. If a line is wrong, or can't be
kept together with those above it, the run gives its number, writes nothing and exits with 2.

## Options

`--min-evidence N` sets what two pages must share to be joined. It's 6 by default, and at least 4. A
parcel number counts 4, or 2 if it has only one or two characters, and a word or a corner counts 1.
So by default one number alone doesn't join pages. Try 4 if the overlaps are thin and no number is
used twice. Blank space or a plain straight line never joins pages. A slanted line that mixes
different letters or digits, as a ruler does, isn't plain. It reads as words or parcel numbers, and
can join pages.

`--margins TOP,RIGHT,BOTTOM,LEFT` strips that many lines and columns from every page, in place of
detecting them. Empty lines count like any others, and those that are left are empty land.
`--margins 0` strips nothing.

`--replace` lets `--out` be the folder of an earlier run, which is known by its index.txt. The
folder then has just what a new one would have got. If it's new or empty, the option makes no
difference. Bad options or input leave the earlier results as they were.

- Keep your own files elsewhere. If the folder has anything but results, even a hidden file, the run
  names it, changes nothing and exits with 3. So it does if you give it a file in there as pages or
  decisions, as in `--decisions tmp/thin/suggestions.txt`.
- A result that you've edited is replaced like any other, so copy it out first. Only a
  suggestions.txt that's no longer just suggestions counts as yours.
- The whole folder is swapped for a new one, so run from outside it, and have your viewer open the
  map again. The folder is checked just before the swap, and a file that another program puts there
  in that last moment is lost.

## How margins are detected

Headers, frames and rulers repeat from page to page, but so do the lines of a regular estate. To
tell them apart, the program asks a page's *neighbors*, which are the pages that overlap it. Here a
*line* is a row or a column near a page's edge, and *padding* is a margin of blanks.

A neighbor *reaches across* a line if it covers that ground and goes on beyond it. The page below
reaches across a page's last row, and so it shows what the map really has there. A page is
*alongside* a line if it matches and begins further along that line, as the next page to the right
does for the last row. Another print of the same page isn't alongside, and nor is a narrower one
that begins at the same place.

1. A line that most pages repeat at their edge is stripped if the pages that reach across it show
   map there instead, whatever it's printed in. It's kept if they show that same line. Empty pages
   don't count, and printing a page again doesn't make its map a margin.
2. If no neighbor reaches across a line, it stays on every page if a page alongside shows one of its
   parcel numbers at the same spot of the map. A footer with a year in it is still stripped.
3. Where the pages can't settle it, the program guesses. A guess isn't listed as a problem.

Extra lines above or below one page's frame, such as a title or `END OF JOB`, are stripped with that
frame and listed. The smaller pages at the map's edge lose the same margin as the others, even if it
has a centered title or line numbers. Framed pages of empty land lose just their frames, however
many there are. Pages that you join are neighbors too, even if their ink differs, but `apart` and
`alone` don't affect margins.

Empty lines at the very top or bottom of a page cover no ground. Where no other page covers that
ground, it's a hole, or lies outside the map. Line numbers on a page still count them. A line is
only empty if there's no character before its end. A line of blanks, trailing blanks and an empty
line further in are empty land, unless they're stripped as padding or with a margin. So stray ones
can disagree with a neighbor's ink.

## Limits

The first limits are in the pages themselves, the next in detecting margins, and the last in
joining. Wherever detection goes wrong, the end of index.txt shows what was stripped, and you can
give `--margins` instead.

- **A speck or a trailing blank widens its page,** and can keep the right side of its frame on the
  map. That gives false disagreements or a false hole. `--margins` doesn't help, so delete it from a
  copy of the page.
- **A combining accent takes a column,** so it shifts its line and gives false disagreements. In a
  copy of the page, write the letter and its accent as one character.
- **A file that was cut short ends in empty land,** as far as the end of its last line, and that
  isn't noticed unless a neighbor has ink there. Print the page again, or delete the partial line.
- **A page that lost a line can shift a neighbor,** which leaves a loop that doesn't close in
  problems.txt. Put a line back in that page, `join` the neighbor to a sound page, or say that the
  torn one is `alone`.
- **A lost line can also get a few lines of map stripped from every page** of a single row, if it
  was near the top or bottom. In a regular estate, that can happen with a line lost further in, or
  in a single column, and even to a row whose numbers the pages share.
- **Only the one style of margin that most pages have is found,** so run pages of different styles
  separately.
- **A margin can stay where no neighbor reaches across it.** That's so of the top and bottom of a
  single row of pages, the sides of a single column, and the edges of pages that match nothing. The
  guess may leave an indent, a ruler, feed holes or a lettered or smudged frame there. A footer
  that's centered or flush right can stay if the last page is much narrower.
- **The guess can take map** in those same places. It may strip a straight line that's the first ink
  on most pages, such as an outer border. It may also strip a row that has the same words on every
  page, such as a row of lots with no number that two pages share, or the lots beside a legend.
- **A page that lies wholly inside another, and shares a corner with it,** doesn't count as reaching
  across its sides. Columns that the pages repeat there can be stripped, even if they hold digits.
- **Your own joins can get map stripped.** A wrong one can make repeated lines of the map look like
  margin. And if the pages only touch, and the lines along that edge are alike on most pages, as in
  a regular estate, nothing shows which of them are margin.
- **On a very open map, line numbers, a ruler or a time stamp can stay.** Line numbers can then join
  empty pages to each other. `--margins` avoids it.
- **On a very open map, padding stays** unless the neighbors have three or more characters on one
  line of it. What they do have there is marked as a disagreement.
- **A frame that falls on a boundary can stay.** It does if it's on one on every page, and differs
  from it by no more than a few misprints would. It can also stay if it lies exactly on one along a
  whole side of just some pages. On heavily specked pages, a line of a regular grid can be taken for
  such a frame.
- **Extra lines are only recognized outside a closed frame** with a straight side. If the pages only
  have a header or a rule, or are all prints of one page, a title or trailer on one can keep its
  margin on, or cost the others a few lines. Delete those lines.
- **A header of two or more lines can join pages** if it isn't stripped, as when most pages lack it.
  Pages are only kept from being joined or suggested if all their evidence is on one line, at the
  same line and columns of both. Use `alone` or `apart` for a longer header, and `join` if that one
  line is really the same ground.
- **Reused numbers can misplace a block** if a false match is as strong as the true ones that link
  it, or the pages between also disagree. `join` a page of each block, or raise `--min-evidence`.
- **Large regular districts that use the same numbers are slow,** and can be laid over each other.
  Two with 2,450 pages in all took over a minute. Run each separately.

## What's proved, and what's only tested

What's proved holds for every input, and `stet prove` checks it. What's only tested has held for the
examples and generated jobs that `stet test --scripts` tries. The numbers below are those of the
rules in NOTES.md.

The proofs are about runs that finish, and they start from the pages as they were read. Reading the
files into pages, lines and columns is only tested, and so is refusing a link that leads out of its
folder.

**It isn't proved that only margin is stripped.** The rules on joins, positions, disagreements and
holes are about what's left of each page after stripping. Detection can strip map, even whole pages,
and problems.txt won't say so (see Limits).

**Joins (1).** It's proved that only joins put pages in one piece. Every join that you didn't decide
scored at least the minimum evidence, and four fifths of the ink agrees where its pages overlap.
Unless you join it, a page stays separate if it has no letters or digits, and nothing but blanks and
level, upright or diagonal lines that run right across it. A header that wasn't stripped counts as
map. Finding numbers, words and corners, and adding up the score, are only tested. So is that pages
which overlap do get joined, that a header of one line joins nothing, and that a line joins nothing
if it's dashed, of another slope or drawn in one letter or digit.

**Positions (2).** It's proved that stripping moves no character. Each page is in exactly one piece,
and joined pages lie exactly as far apart as their match says. The text for map.txt and each
separate-N.txt has every character of the piece's stripped pages at that position, unless a
disagreement is marked there. map.txt has the piece with the most pages. All of index.txt is only
tested.

**Disagreements (3).** It's proved that a spot is marked exactly when two pages of its piece differ
there. problems.txt has an entry for it, with its place on the map and a line for every page that
covers it: what the page has, its name, and the line and column on that page.

**Loops (4).** It's proved that the offsets of the joins add up to nothing around every loop. Each
match that's tried is either used or named in problems.txt. It's only tested that every match is
found and tried, and that problems.txt gives the right reason, with the loop's pages and how far
it's off.

**Holes (5).** It's proved that a spot is marked as a hole exactly when no page covers it. Neither
mark is a blank, or a character that's on any of the pages. Grouping those spots into holes, and
listing the holes in problems.txt, are only tested.

**Saving (7 and 15).** It's proved that the program writes nothing but one folder. It only replaces
a folder under `--replace`, and only if everything that it found there was named like a result:
map.txt, separate-N.txt, index.txt, problems.txt or suggestions.txt. After a save, the exit code is
1 if there's a disagreement, a hole, an unused match or a second piece, and otherwise 0. Telling a
result from your own file of such a name is only tested, and so is sparing the run's inputs. It's
also only tested that a refused folder stays as it was, that saving is all or nothing, that each
text reaches its file, and that an earlier run's folder does get replaced and ends up as a new one
would.

**Margins (8, 9 and 10).** These rules are only proved in part. The program first works out which
lines are repeated, which pages are neighbors or alongside, which cells they reach across and which
numbers they share. That's only tested, and it can miss a neighbor that plainly shows a line. It
then strips printed margins a side at a time, and padding last. Each point below is proved of one
such step, given what was worked out. A later step may still take what an earlier one kept. Lines
outside a frame and the outer digits of line numbers may be set aside before a step, and the points
don't cover those.

- A repeated line is kept on every page if no neighbor that reaches across it differs from it, and
  one shows at least five of its cells, not all blank. A page that has another line there keeps it if
  its own neighbors show it in that way.
- A repeated line is stripped, with the lines outside it, if neighbors reach across it and they all
  show other map there and on those lines. Each has to differ in at least three cells, and either in
  most of the cells or in all the ink. This only covers the pages that have all the margin's lines.
- A line is kept if a page alongside shows one of its parcel numbers, and no neighbor reaches across
  it or a repeated line further in. If it's the repeated line, it's kept on every page.
- No padding is stripped if the neighbors that reach across agree with the pages' outermost lines,
  and with any lines behind those that are blank on every page. At least one has to reach across. A
  line with ink isn't taken for padding while a neighbor shows the same line.

All the cases in between, such as misprints and neighbors that disagree with each other, are only
tested. So is the guess, that padding does get stripped, and that `--margins` strips what it's told
to.

**Form feeds and empty lines (11).** It's proved that when margins are detected, no page covers any
ground with the empty lines at its very top or bottom, and that taking those off loses no ink. It's
only tested that they and spare form feeds don't change the map.

**Decisions (12).** It's proved that the pages lie as each decision says: a join's two spots
coincide, pages that are to be apart are in different pieces, and one that's to be alone is a piece
by itself. A decision is only refused for a conflict if there's no way to keep it with those above
it. Reading a line's words and numbers is only tested. So are the other refusals, the line number
that's given, which matches give way, what problems.txt says of them, and what a join does to the
margins.

**Suggestions (13).** It's proved that a suggestion joins nothing, since every join either has the
minimum evidence or is one of your lines. There's a way for the pages to lie that keeps your
decisions and all the suggestions too. That's checked on every run, by giving each suggestion the
check that your own lines get. Which joins are suggested, their order and their spots are only
tested, and so is that the text of suggestions.txt reads back as the same joins.

**The other rules are only tested.** They say that the files' names and order don't change the map
(6), and nor does the order of the decisions, or repeating one (14). Extra lines and pages of empty
land cost no other page any map (16 and 17). Weak matches don't overrule stronger ones that fit
together (18).
