# Reviews

## 2027-01-09, at a34e010

I found three bugs, all in detecting margins. `--margins` gets around each of them.

I tried about 25,000 generated jobs against the maps that they were cut from: dense, regular and
open maps, in eleven styles of margin, with misprints, reused numbers, lost lines, and missing or
repeated pages. File order, form feeds, CRLF and the order of decisions changed no map, suggestions
were never refused, and no straight line joined two pages. I also tried odd file names, links, pipes,
huge numbers, results as input, and `--replace` on those. Nothing panicked. 2,500 pages took under 4
seconds, even with lost lines, specks or 50 `apart` lines. I didn't try kills or two runs at once.

This Python makes the inputs. Run each as `tmp/main FOLDER --out FOLDER.out`.

```python
import os

def land(width, height, lots=()):
    rows = [[" "] * width for _ in range(height)]
    for number, (x, y, w, h) in enumerate(lots, 101):
        for j in range(h):
            end, fill = "+-" if j in (0, h - 1) else "| "
            rows[y + j][x : x + w] = end + fill * (w - 2) + end
        rows[y + 1][x + 2 : x + 5] = str(number)
    return ["".join(row) for row in rows]

def estate(across, down):
    lots = [(10 * i, 3 * j, 11, 4) for j in range(down) for i in range(across)]
    return land(10 * across + 1, 3 * down + 1, lots)

def cut(whole, xs, ys, w, h):
    return [[row[x : x + w] for row in whole[y : y + h]] for y in ys for x in xs]

def framed(page):
    rule = "+" + "-" * len(page[0]) + "+"
    return [rule] + [f"|{row}|" for row in page] + [rule]

def save(folder, pages):
    os.mkdir(folder)
    for name, page in enumerate(pages):
        with open(f"{folder}/{name}", "w") as file:
            file.write("\n".join(page) + "\n")

hamlet = land(140, 48, [(44 + 10 * i, 22, 11, 4) for i in range(4)])
save("hamlet", map(framed, cut(hamlet, (0, 40, 80), (0, 14, 28), 60, 20)))
save("coast", map(framed, cut(estate(10, 11), (0, 40), (0, 14), 61, 20) + [land(61, 20)] * 5))
save("boundary", cut(land(40, 20, [(5, 2, 14, 5), (4, 9, 9, 3), (12, 9, 9, 3)]), (0,), (0, 6), 40, 14))
pages = cut(estate(10, 13), (0, 30, 60), (0, 12, 24), 50, 16)
save("title", [["LAND REGISTRY OF NORTH".center(len(page[0]))] + page for page in pages])
pages = cut(estate(8, 11), (0, 31), (0, 13, 26), 50, 20)
save("numbered", [[f"{n:2} {row}" for n, row in enumerate(page, 1)] for page in pages])
```

### Bug 1. If most framed pages show empty land, some or all of the map is erased
- **Input:** `hamlet`, nine framed pages with four lots in the middle.
- **Right:** only the frame goes, and map.txt has lots 101 to 104, as with `--margins 1`. The lots
  aren't repeated at the pages' edges, and the pages that overlap show the same lots (rules 2 and 9).
- **Got:** `9 pages in 9 pieces: 0 disagreements, 0 holes`, and exit code 1. map.txt and all eight
  separate files have nothing but empty lines. index.txt gives every page a width of 0, and lists the
  lots as left margin. problems.txt only says that the pages stay separate.

`coast` is a milder case: four pages of a full estate, and five of empty frames. The estate loses its
first two columns, its right frame stays on the map, and there are 34 false disagreements. With only
four empty frames, it's right. Of 600 random islands on 9 to 25 framed pages, 276 lost parcel numbers,
and 61 of those lost them all.

### Bug 2. A boundary that both pages show is stripped, with exit code 0
- **Input:** `boundary`, two pages without margins, one above the other. The first ink on page 0 is
  the top of lot 101. On page 1 it's the bottom of that lot, which page 0 reaches across and shows.
- **Right:** the whole map of 20 lines, as with `--margins 0`. Rule 9 and README.md say that a line
  is kept if the pages that reach across it show that same line.
- **Got:** `2 pages in 1 piece: 0 disagreements, 0 holes`, and exit code 0. map.txt has 17 lines, and
  lot 101 has no top. index.txt lists `+------------+` as the top margin of both pages.

### Bug 3. The smaller pages at the map's edge keep their margin
- **Input:** `title`, nine pages with a centered title, of which the last three across are narrower.
  Also `numbered`, six pages with line numbers, of which the last two down have only eight lines.
- **Right:** the estate and exit code 0, as with `--margins 1,0,0,0` and `--margins 0,0,0,3`. All the
  pages are in one style, and those that reach across the margin show map there (rule 8). README.md
  only allows for a centered footer that no neighbor reaches across.
- **Got:** exit code 1. In `title`, the narrow pages' titles stay, with 14 false disagreements and a
  false hole. In `numbered`, the short pages' line numbers stay, with 8 and a false hole.

### For the owner to decide
README.md or NOTES.md names each of these gaps. I saw each one, and it could hurt.
- **Should a guessed margin be listed as a problem if it has parcel numbers?** Two pages of an estate
  that don't overlap each lost their last row, such as `Lot 171` to `Lot 174`. Only index.txt says so.
- **Should a lost line be able to cost the other pages theirs?** In a single row of three pages, one
  of which had lost a line, 29 of 523 jobs gave a map that was a line or two short, with exit code 0.
- **Should a header be able to join pages?** Two blank pages headed `DISTRICT SURVEY 1962 scale
  1:2500`, among four pages with another header, were joined to each other.
- **Should `--replace` spare an edited map?** A line that I added to map.txt was lost without a word.
