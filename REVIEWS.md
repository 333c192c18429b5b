# Reviews

## 2027-01-09, at a34e010

I found three bugs, all in detecting margins. `--margins` gets around each of them.

I tried about 25,000 generated jobs against the maps that they were cut from: dense, regular and
open maps, in eleven styles of margin, with misprints, reused numbers, lost lines, and missing or
repeated pages. File order, form feeds, CRLF and the order of decisions changed no map, suggestions
were never refused, and no straight line joined two pages. I also tried odd file names, links, pipes,
huge numbers, results as input, and `--replace` on those. Nothing panicked. 2,500 pages took under 4
seconds, even with lost lines, specks or 50 `apart` lines. I didn't try kills or two runs at once.

This Python makes the inputs. Run each as `tmp/main FOLDER --out FOLDER.out`.

```python
import os

def land(width, height, lots=()):
    rows = [[" "] * width for _ in range(height)]
    for number, (x, y, w, h) in enumerate(lots, 101):
        for j in range(h):
            end, fill = "+-" if j in (0, h - 1) else "| "
            rows[y + j][x : x + w] = end + fill * (w - 2) + end
        rows[y + 1][x + 2 : x + 5] = str(number)
    return ["".join(row) for row in rows]

def estate(across, down):
    lots = [(10 * i, 3 * j, 11, 4) for j in range(down) for i in range(across)]
    return land(10 * across + 1, 3 * down + 1, lots)

def cut(whole, xs, ys, w, h):
    return [[row[x : x + w] for row in whole[y : y + h]] for y in ys for x in xs]

def framed(page):
    rule = "+" + "-" * len(page[0]) + "+"
    return [rule] + [f"|{row}|" for row in page] + [rule]

def save(folder, pages):
    os.mkdir(folder)
    for name, page in enumerate(pages):
        with open(f"{folder}/{name}", "w") as file:
            file.write("\n".join(page) + "\n")

hamlet = land(140, 48, [(44 + 10 * i, 22, 11, 4) for i in range(4)])
save("hamlet", map(framed, cut(hamlet, (0, 40, 80), (0, 14, 28), 60, 20)))
save("coast", map(framed, cut(estate(10, 11), (0, 40), (0, 14), 61, 20) + [land(61, 20)] * 5))
save("boundary", cut(land(40, 20, [(5, 2, 14, 5), (4, 9, 9, 3), (12, 9, 9, 3)]), (0,), (0, 6), 40, 14))
pages = cut(estate(10, 13), (0, 30, 60), (0, 12, 24), 50, 16)
save("title", [["LAND REGISTRY OF NORTH".center(len(page[0]))] + page for page in pages])
pages = cut(estate(8, 11), (0, 31), (0, 13, 26), 50, 20)
save("numbered", [[f"{n:2} {row}" for n, row in enumerate(page, 1)] for page in pages])
```

### Bug 1. If most framed pages show empty land, some or all of the map is erased
- **Input:** `hamlet`, nine framed pages with four lots in the middle.
- **Right:** only the frame goes, and map.txt has lots 101 to 104, as with `--margins 1`. The lots
  aren't repeated at the pages' edges, and the pages that overlap show the same lots (rules 2 and 9).
- **Got:** `9 pages in 9 pieces: 0 disagreements, 0 holes`, and exit code 1. map.txt and all eight
  separate files have nothing but empty lines. index.txt gives every page a width of 0, and lists the
  lots as left margin. problems.txt only says that the pages stay separate.

`coast` is a milder case: four pages of a full estate, and five of empty frames. The estate loses its
first two columns, its right frame stays on the map, and there are 34 false disagreements. With only
four empty frames, it's right. Of 600 random islands on 9 to 25 framed pages, 276 lost parcel numbers,
and 61 of those lost them all.

### Bug 2. A boundary that both pages show is stripped, with exit code 0
- **Input:** `boundary`, two pages without margins, one above the other. The first ink on page 0 is
  the top of lot 101. On page 1 it's the bottom of that lot, which page 0 reaches across and shows.
- **Right:** the whole map of 20 lines, as with `--margins 0`. Rule 9 and README.md say that a line
  is kept if the pages that reach across it show that same line.
- **Got:** `2 pages in 1 piece: 0 disagreements, 0 holes`, and exit code 0. map.txt has 17 lines, and
  lot 101 has no top. index.txt lists `+------------+` as the top margin of both pages.

### Bug 3. The smaller pages at the map's edge keep their margin
- **Input:** `title`, nine pages with a centered title, of which the last three across are narrower.
  Also `numbered`, six pages with line numbers, of which the last two down have only eight lines.
- **Right:** the estate and exit code 0, as with `--margins 1,0,0,0` and `--margins 0,0,0,3`. All the
  pages are in one style, and those that reach across the margin show map there (rule 8). README.md
  only allows for a centered footer that no neighbor reaches across.
- **Got:** exit code 1. In `title`, the narrow pages' titles stay, with 14 false disagreements and a
  false hole. In `numbered`, the short pages' line numbers stay, with 8 and a false hole.

### For the owner to decide
README.md or NOTES.md names each of these gaps. I saw each one, and it could hurt.
- **Should a guessed margin be listed as a problem if it has parcel numbers?** Two pages of an estate
  that don't overlap each lost their last row, such as `Lot 171` to `Lot 174`. Only index.txt says so.
- **Should a lost line be able to cost the other pages theirs?** In a single row of three pages, one
  of which had lost a line, 29 of 523 jobs gave a map that was a line or two short, with exit code 0.
- **Should a header be able to join pages?** Two blank pages headed `DISTRICT SURVEY 1962 scale
  1:2500`, among four pages with another header, were joined to each other.
- **Should `--replace` spare an edited map?** A line that I added to map.txt was lost without a word.

## 2027-01-09, second review, at db0dc33

I looked where the first review didn't, and found four more bugs.

I tried about 14,000 generated jobs against the maps that they were cut from: pages that differ from
the rest by a line or a speck, blocks whose numbers start again, box drawing, winding boundaries,
legends, tabs, trimmed blanks, and thin overlaps joined by suggestions or by hand. No slanted road
joined two pages, and no suggestion that I accepted was refused. With `--replace`, over 200 runs
that were killed at a random moment, and 100 rounds of four runs at once, always left one run's whole
results. A write that failed part way exited with 3. Nothing panicked.

This Python follows on from the first review's. Run each as `tmp/main FOLDER --out FOLDER.out`.

```python
def four_pages(whole, x, w, h):
    return [framed(page) for page in cut(whole, (0, x), (0, 14), w, h)]

pages = four_pages([row[:100] for row in estate(11, 12)[:35]], 41, 59, 21)
pages[1] += ["", "END OF JOB"]
save("trailer", pages)
pages = four_pages(estate(10, 11), 40, 61, 20)
pages[0] += ["END OF JOB"]
save("border", pages)

blocks = [west + "   " + east for west, east in zip(estate(8, 11), estate(7, 11))]
save("blocks", cut(blocks, (0, 40, 80, 120), (0, 14), 60, 20))

pages = four_pages(estate(10, 11), 40, 61, 20)
pages[0][10] += "  ."
save("speck", pages)

xs, ys = range(0, 2100, 60), range(0, 1120, 32)
save("districts", cut(estate(212, 388), xs, ys, 80, 40) + cut(estate(213, 388), xs, ys, 80, 40))
```

### Bug 4. A line outside one page's frame gets map stripped from other pages, with exit code 0
- **Input:** `trailer`, four framed pages, two above two. One of the upper pages ends in an empty line
  and `END OF JOB`.
- **Right:** all 35 lines of the map, as without those two lines. At worst, that page keeps its own
  margin and a problem is listed. The lower pages have nothing but their frames to lose, and they both
  show lots 226 and 227 at the same spots of their last line (rule 10).
- **Got:** `4 pages in 1 piece: 0 disagreements, 0 holes`, and exit code 0. map.txt has 33 lines, and
  lots 222 to 231 are gone. index.txt lists them as the lower pages' bottom margin.

`border` loses the estate's south boundary in the same way, and a title above a lower page costs the
north one. Of 2,000 random jobs with a title or trailer on one framed page, 115 gave a wrong map with
exit code 0, and five of those lost lots. The rest gave a wrong map with exit code 1. In those that I
looked at, that page's frame stayed, though its neighbor shows map there (rule 8).

### Bug 5. If numbers start again in each block, weak matches beat strong ones and scramble the map
- **Input:** `blocks`, eight faultless pages of one map, with no margins. It has two blocks side by
  side, each numbered from 101.
- **Right:** that map, with no disagreement, as with `--min-evidence 9`. Four true matches link the
  blocks, with evidence of 12 to 36, and placed by them the pages agree in every cell. NOTES.md says
  that a wrong join is worse than a missed one.
- **Got:** the east block is drawn to the west of the other, and the two overlap, with 20 false
  disagreements and exit code 1. All that holds them so is two matches of evidence 8. The true matches
  are listed as loops that don't close. `--margins 0` changes nothing.

Of 200 random maps with two to four such blocks, 80 came out wrong.

### Bug 6. One speck to the right of a frame keeps the frame on the map
- **Input:** `speck`, four framed pages. One line of one page has a `.` three columns past the frame.
- **Right:** the estate, with at most that one spot marked. Every page has the frame, and the next
  page reaches across it and shows map there (rule 8).
- **Got:** that page's right frame stays, and the blank paper out to the speck counts as empty land.
  There are 20 false disagreements, and marks cover the numbers of seven lots, 107 to 167.
  `--margins 1` gives 20 too. On a page at the map's east edge, it makes a false hole.

### Bug 7. Two regular districts that use the same numbers take a minute and a half
- **Input:** `districts`, 2,450 faultless pages of 80 by 40, from two estates numbered from 101.
- **Right:** two pieces, in about 5 seconds, which is README.md's time for as many pages. Two irregular
  districts of that size, with the same numbers, do take that long and come out right.
- **Got:** 82 to 95 seconds, where 800 such pages take 3. As in bug 5, the estates are then laid over each
  other, with 45,209 disagreements.

### For the owner to decide
README.md or NOTES.md names each of these gaps. I saw each one, and it could hurt.
- **Should a file that was cut short be noticed?** When the last of four framed pages ended in the middle
  of its last line of map, the rest of the boundary was drawn as empty land, with exit code 0.
- **Should a legend beside the frame be able to cost rows of lots?** Its words make those rows alike on
  every page. Four such pages that matched nothing lost 24 of their 151 parcel numbers to the guess.
- **Should one stray trailing blank widen a whole page?** Without a frame, it made an empty column that
  gave seven false disagreements. A combining accent, as in a decomposed `ü`, also shifts its line and
  widens its page.
