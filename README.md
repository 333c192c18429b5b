# mapjoin

Reassembles a character map from unordered, overlapping pages. It strips the repeated margins,
matches pages by the parcel numbers and boundary corners that they share, and shows where they
disagree.

    stet build
    tmp/main demo --out tmp/joined

That prints `4 pages in 2 pieces: 1 disagreement, 1 hole, 0 unused matches`, and draws this map:

    +---------+----------+--------+-----------+
    |  101    |   102    |  103   |    104    |
    |         +------+---+---+----+--+--------+
    +-----+---+ 1!7  |  108  |  109  |  110   |
    | 105 |   +---+--+----+--+----+--+---+----+
    |     | 106   |  111  |  112  | 113  | 114|
    +-----+--+----+---+---+----+--+-???????????
    |  115   |  116   |  117   |    ???????????
    +--------+--------+--------+----???????????

Give it text files, or folders of them. Each file is a page, or several with form feeds between
them. `--out` names a new or empty folder, which gets these files:

| File | What's in it |
|-|-|
| map.txt | The largest group of joined pages. `!` marks a disagreement, and `?` a hole. |
| separate-N.txt | Each other group or single page. |
| index.txt | Where each page lies, and the line and column of the page that its map is taken from. Then the joins that were used, and all the text that was stripped as margin. |
| problems.txt | Each disagreement, with what every page has there. Then the holes, the matches that weren't used (as in a loop that doesn't close) and the pages that stay separate. |

It exits with 0 if there's nothing in problems.txt to look at, 1 if there is, 2 for bad options or
input, and 3 if it can't save. 2,500 pages take a few seconds.

## Options

`--min-evidence N` sets what two pages must share to be joined. It's 6 by default, and at least 4. A
parcel number counts 4, or 2 if it has only one or two characters, and a word or a corner counts 1.
Try 4 if the overlaps are thin and no number is used twice.

`--margins TOP,RIGHT,BOTTOM,LEFT` strips that many lines and columns from every page, in place of
detecting them. `--margins 0` strips nothing.

## How margins are detected

A line that most pages repeat at their edge is stripped if the pages that reach across it show map
there instead, whatever it's printed in. It's kept if they show that same line. This finds the one
style of margin that most pages have, so run pages of different styles separately.

Where the pages can't settle it, detection is a guess, so look at the end of index.txt, and give
`--margins` if it's wrong:

- No neighbor reaches across the top and bottom of a single row of pages, the sides of a single
  column, or the edges of pages that match nothing. There it may leave an indent, a ruler, feed
  holes or a lettered or smudged frame. It may also strip a straight outer border, or a row that
  has the same words on every page, such as a regular estate's last row of lots.
- A frame that falls on a boundary on every page stays if it differs from it by no more than a few
  misprints would. On heavily specked pages, a line of a regular grid can be taken for such a frame.

## What's proved

- Each row of a map is drawn with every page's characters at their positions relative to that page.
  A cell is marked as a disagreement exactly when two pages differ there, and as a hole exactly when
  none covers it.
- Stripping a side of a page moves no character. A group's pages move to the map's corner together,
  and none is cut off.
- Joined pages are placed exactly as far apart as their match says, so the offsets of the joins add
  up to nothing around every loop.
- Every join is a match that scored at least the minimum evidence.
- Blank space and level, upright or diagonal stripes are never taken for a corner.

The rest is only tested: finding margins and labels, scoring matches, that a straight line of any
slope joins nothing, that only joins put pages in one group, that names and order don't matter,
passing the placed pages on to be drawn, the text of the files, and that saving is all or nothing
and overwrites nothing.
