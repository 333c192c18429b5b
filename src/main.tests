// These tests run the real main on a simulated machine.
import sim
import server/scenarios {
  CommandResult, check_all_or_nothing, check_concurrent, run_command, write_file,
}
import ./geometry { Point }
import ./margin_styles { Frame, framed, indented, ruler, with_lines }
import ./printout { Page }
import ./survey {
  Grid, block, body_lines, cut, cut_all, file_text, map_lines, page_of, replaced, without_line,
}

const west = """
  +-------+---------+--
  |  101  |   102   |
  +----+--+------+--+--
  | 17 |    205  |    2
  +----+---------+-----
  """

const east = """
  --+---------+-------+
    |   102   |  103  |
  --+------+--+-------+
      205  |    206   |
  ---------+----------+
  """

const whole = """
  +-------+---------+-------+
  |  101  |   102   |  103  |
  +----+--+------+--+-------+
  | 17 |    205  |    206   |
  +----+---------+----------+

  """

fn with_tool(scene: fn()) {
  scenarios.run(main, autostart: false, files: [("in/west", west), ("in/east", east)], scene)
}

// Writes the pages to pages/a, pages/b and so on.
fn write_pages(pages: [Page]) {
  for i, page in pages { write_file("pages/{"abcdefghi"[i..i + 1]}", file_text(page)) }
}

fn join_pages(options: Str = "") -> CommandResult {
  run_command("pages --out joined {options}".trim())
}

fn result_file(name: Str) -> Text { scenarios.read_file("joined/{name}") else "" }

fn expect_map(map: Page) { expect result_file("map.txt") == file_text(map) }

test "two pages become a map and an index" with scenarios {
  with_tool(() => {
    write_file("in/.hidden", "\u{0}")
    write_file("in/old/page", "\u{0}")
    expect run_command("{each("in", "in/", "in/west in/east")} --out o") == CommandResult {
      stdout: "2 pages in 1 piece: 0 disagreements, 0 holes, 0 unused matches\n",
    }

    expect scenarios.read_file("o/map.txt") == whole
    expect scenarios.read_file("o/index.txt") == """
      Pages
      page     file     line  column  height  width  from line  from column
      in/west  map.txt     1       1       5     21          1            1
      in/east  map.txt     1       7       5     21          1            1

      Joins
      from     to       down  right  evidence
      in/west  in/east     0      6         9

      Stripped margins: none

      """
  })
}

test "a disagreement, a hole and a stray page are marked and listed" with scenarios {
  with_tool(() => {
    write_file("in/east", east.replace("206", "806").lines()[..4].join("\n"))
    write_file("in/stray", "\n---------\n")
    expect run_command("in -o o") == CommandResult {
      exit_code: 1,
      stdout: "3 pages in 2 pieces: 1 disagreement, 1 hole, 0 unused matches\n",
    }

    expect scenarios.read_file("o/map.txt")
      == whole.replace("206", "!06").replace("+----------+", "+-----??????")
    expect scenarios.read_file("o/separate-1.txt") == "---------\n"
    expect scenarios.read_file("o/problems.txt") == """
      Disagreements (marked !)
        map.txt line 4, column 21
          "2" in in/west line 4, column 21
          "8" in in/east line 4, column 15

      Holes (marked ?)
        map.txt within line 5, columns 22-27: 6 cells, at the edge

      Unused matches: none

      Pages that stay separate
        separate-1.txt: in/stray

      """
  })
}

test "a loop that doesn't close is listed, and the exit code says so" with scenarios {
  with_tool(() => {
    // The last page has lost a line, between the parts that it shares with its two neighbors.
    map = survey.parcel_map(1, 96, 32)
    torn = without_line(cut(map, 40, 0, 56, 32), 16)
    write_pages([cut(map, 0, 0, 56, 16), cut(map, 0, 10, 36, 12), cut(map, 0, 17, 56, 15), torn])
    expect join_pages().exit_code == 1
    expect result_file("problems.txt").contains(
      "the loop pages/b -> pages/a -> pages/d -> pages/c -> pages/b is off by 1 line and 0 columns\n"
    )
  })
}

test "--margins strips every page, and the index says what went" with scenarios {
  with_tool(() => {
    write_file("in/west", "Monday\n{west}")
    write_file("in/east", "in ink\n{east}")
    expect run_command("in -o o --margins 1,0,0,0").exit_code == 0
    expect scenarios.read_file("o/map.txt") == whole
    index = scenarios.read_file("o/index.txt") else ""
    expect index.contains("in/east  map.txt     1       7       5     21          2            1\n")
    expect index.ends_with("Stripped margins\ntop  in/west  Monday\ntop  in/east  in ink\n")
    expect run_command("in -o p --margins 1,0").exit_code == 2
  })
}

test "--min-evidence sets how much a join needs" with scenarios {
  with_tool(() => {
    expect run_command("in -o a --min-evidence 9").stdout.starts_with("2 pages in 1 piece")
    expect run_command("in -o b --min-evidence 10").stdout.starts_with("2 pages in 2 pieces")
    expect run_command("in -o c --min-evidence 3").exit_code == 2
  })
}

test "input that can't be used is refused, and nothing is written" with scenarios {
  with_tool(() => {
    write_file("bell", "ok\n\u{7}")
    write_file("latin", [0xe9])
    write_file("empty/.keep", "")
    for (sources, message) in [
      ("in missing", "missing: no such file or folder"),
      ("in bell", "bell: line 2 has a control character"),
      ("in latin", "latin: it isn't UTF-8 text"),
      ("empty", "there are no pages to join"),
    ] {
      expect run_command("{sources} -o o")
        == CommandResult { exit_code: 2, stderr: "mapjoin: {message}\n" }
    }

    expect scenarios.read_file("o/map.txt") is none
  })
}

test "nothing that exists is overwritten" with scenarios {
  with_tool(() => {
    expect run_command("in -o {each("in", "in/west")}").exit_code == 3
    expect scenarios.read_file("in/west") == west and scenarios.read_file("in/map.txt") is none
  })
}

test "whatever fails, the results are whole or missing" with scenarios {
  with_tool(() => check_all_or_nothing("in -o o"))
}

test "two runs into one folder don't mix their results" with scenarios {
  with_tool(() => check_concurrent("in -o o", "in/west -o o", busy: ["it's busy"]))
}

const parcels: Page = page_of("parcels", [
  "248    +------+-----+ 241 |   196   | 188  | 186  | 184 | 183 +-------+ 166 ",
  "-------+ 244  | 243 +-----+---------+------+------+-----+-----+  171  +-----",
  "247    |      |     | 240 |   195   | 187  | 185  | 182 | 181 +-------+ 163 ",
  "---+---+-+----+---+-+-----+---------+-----++----+-+---+-+-----+  170  +-----",
  "38 | 235 |  229   |  227  |   194   | 180 | 179 | 176 |  175  +-------+ 162 ",
  "   |     +--------+-------+---------+-----+-----+     |       |  169  +-----",
  "---+-----+  228   |  226  |   193   | 178 | 177 +-----+-------+-------+ 159 ",
  "36 | 234 +--------++------+         |     |     | 174 |  173  |  168  |     ",
  "---+-----+   225   | 223  +------+--+-----+-----+-----+-+-----++------+-----",
  "  231    +---------+------+ 157  |  153   | 151 |  149  | 141  | 139  | 138 ",
  "---------+   224   | 222  +------+--------+-----+-------+------+-----++-----",
  "  230    +-------+-+------+ 156  |  152   | 150 |  148  | 140  | 137 |  136 ",
  "         |  221  |  220   |      +-------++-----++------+      |     |      ",
  "-+------++-------++-------+------+  147  |  145  | 143  +------++----+-+----",
  " | 217  |   213   |  211  | 155  |       |       |      |  135  | 134  | 133",
  "-+------+---------+-------+------+-------+-------+------+-----+-+---+--+----",
  " | 216  |   212   |  210  | 154  |  146  |  144  | 142  | 132 | 131 |  130  ",
  "-+------+-----+---+-+-----+-----++------++------++----+-+---+-+---+-+---+---",
  " | 214  | 209 | 208 | 207 | 125 |  124  |  119  | 118 | 113 | 112 | 107 | 10",
  "-+------+-----+--+--+-----+-----+-+-----+       |     |     |     |     |   ",
  "  205   |  204   |  203   |  123  | 122 +-----+-+-----+-----+-----+-----+---",
  "-----+--+----+---+--+-----+-----+-+-----+ 117 |  115  | 111 | 110 |   104   ",
])

const dashes = Frame { corner: "-", side: "I" }
const ruled = Frame { rule: ruler, side: "I" }

fn headed(page: Page) -> Page { with_lines(page, ["LAND REGISTRY  printed 1987-01-01"], []) }

// Cuts a map of 76 by 22 into its bottom right, top left, bottom left and top right pages.
fn quarters(map: Page) -> List<Page> {
  [(30, 8), (0, 0), (0, 8), (30, 0)][..].map(((x, y)) => cut(map, x, y, 46, 14))
}

// Joins the pages without options. Every file has to be the same as when the margins are given.
fn expect_margins(sizes: Str, exit_code: u8, summary: Str) {
  expected = CommandResult { exit_code, stdout: "{summary}, 0 holes, 0 unused matches\n" }
  expect join_pages() == expected
  expect run_command("pages --out counted --margins {sizes}") == expected
  for name in ["index.txt", "problems.txt"] {
    expect scenarios.read_file("counted/{name}") == result_file(name)
  }
}

test "a frame with sides of I is stripped, even if the boundaries are I too" with scenarios {
  with_tool(() => {
    boundary = each("|", "I")
    map = replaced(parcels, "|", boundary)
    pages = quarters(map).map(page => headed(framed(page, dashes)))
    write_pages(pages)
    expect_margins("2,1,1,1", 0, "4 pages in 1 piece: 0 disagreements")
    expect_map(map)
    expect result_file("index.txt").contains("left    4 pages  IIIIIIIIIIIIII\n")
  })
}

test "a column ruler and line numbers are stripped" with scenarios {
  with_tool(() => {
    pages = quarters(parcels).map(page => {
      numbered = map_lines(page, (y, line) => "{y + 1} |".pad_start(4) + line)
      with_lines(numbered, ["    {"0123456789".repeat(5)[..46]}"], [])
    })

    write_pages(pages)
    expect_margins("1,0,0,4", 0, "4 pages in 1 piece: 0 disagreements")
    expect_map(parcels)
  })
}

test "feed holes are stripped" with scenarios {
  with_tool(() => {
    pages = quarters(parcels).map(page => { map_lines(headed(page), (_, line) => "o  {line}  o") })

    write_pages(pages)
    expect_margins("1,3,0,3", 0, "4 pages in 1 piece: 0 disagreements")
    expect_map(parcels)
  })
}

test "a misprint inside a ruler frame is the only disagreement" with scenarios {
  with_tool(() => {
    var pages = quarters(parcels).map(page => headed(framed(page, ruled)))
    pages[1] = replaced(pages[1], "187", "137")
    map = replaced(parcels, "187", "1!7")
    write_pages(pages)
    expect_margins("2,1,1,1", 1, "4 pages in 1 piece: 1 disagreement")
    expect_map(map)
    expect result_file("problems.txt").contains("map.txt line 3, column 40\n")
  })
}

test "a ruler frame doesn't join blank pages, or one with a straight line" with scenarios {
  with_tool(() => {
    empty = survey.land(46, 14)
    var road = empty
    survey.overprint(edit road, Point { x: 0, y: 6 }, "-".repeat(46))
    pages = (quarters(parcels) + [empty, empty, road]).map(page => headed(framed(page, ruled)))
    write_pages(pages)
    expect_margins("2,1,1,1", 1, "7 pages in 4 pieces: 0 disagreements")
    expect_map(parcels)
  })
}

// A regular estate, with lots 101 to 107 in its first row and 201 to 207 in its last.
const estate: Page = Grid { lot_height: 2 }.numbered(76, 22, row_step: 10, caption: "Lot ")

test "a regular estate keeps its last row of lots" with scenarios {
  with_tool(() => {
    write_pages(quarters(estate))
    expect_margins("0", 0, "4 pages in 1 piece: 0 disagreements")
    expect_map(estate)
    expect result_file("index.txt").ends_with("Stripped margins: none\n")
  })
}

test "a misprint in an estate's last row of lots is a disagreement" with scenarios {
  with_tool(() => {
    var pages = quarters(estate)
    pages[0] = replaced(pages[0], "204", "284")
    map = replaced(estate, "204", "2!4")
    write_pages(pages)
    expect_margins("0", 1, "4 pages in 1 piece: 1 disagreement")
    expect_map(map)
    expect result_file("problems.txt").contains("map.txt line 22, column 38\n")
  })
}

const joined_whole = CommandResult {
  stdout: "4 pages in 1 piece: 0 disagreements, 0 holes, 0 unused matches\n",
}

fn titled_quarters() -> List<Text> {
  quarters(parcels).map(page => "LAND REGISTRY\n" + file_text(page))
}

test "a form feed before each page makes no page, and hides no margin" with scenarios {
  with_tool(() => {
    for i, page in quarters(parcels) {
      write_file("pages/{i}", "\u{c}" + file_text(headed(framed(page, dashes))))
    }

    expect join_pages() == joined_whole
    expect_map(parcels)
  })
}

test "a spool's pages are numbered without gaps, and a file without ink is one page"
    with scenarios {
  with_tool(() => {
    [a, b, c, d] = titled_quarters() else panic("there are four")
    write_file("pages/spool", "\u{c}{a}\u{c}\u{c}{b}\u{c}  \n\u{c}{c}\u{c}{d}\u{c}\u{c}")
    write_file("pages/void", "\u{c}\n\u{c}\u{c}")
    expect join_pages() == CommandResult {
      exit_code: 1,
      stdout: "5 pages in 2 pieces: 0 disagreements, 0 holes, 0 unused matches\n",
    }

    expect_map(parcels)
    expect result_file("index.txt").lines()[2..7].map(line => "{line.cut(' ').0}")
      == ["pages/spool#2", "pages/spool#4", "pages/spool#3", "pages/spool#1", "pages/void"]
  })
}

test "empty lines at the end of a file cover no ground" with scenarios {
  with_tool(() => {
    endings = ["\n\n", "\n", "", ""]
    for i, text in titled_quarters() { write_file("pages/{i}", text + endings[i]) }
    expect join_pages() == joined_whole
    expect_map(parcels)
  })
}

test "the empty line after a form feed covers no ground, but is counted" with scenarios {
  with_tool(() => {
    [_, upper, lower, _] = quarters(parcels) else panic("there are four")
    write_file("spool", "{file_text(upper)}\u{c}\n{file_text(lower)}")
    expect run_command("spool --out joined") == CommandResult {
      stdout: "2 pages in 1 piece: 0 disagreements, 0 holes, 0 unused matches\n",
    }

    expect_map(cut(parcels, 0, 0, 46, 22))
    expect result_file("index.txt")
      .contains("spool#2  map.txt     9       1      14     46          2")
  })
}

test "a line of blanks at the end of a file is empty land" with scenarios {
  with_tool(() => {
    [_, upper, lower, _] = quarters(parcels) else panic("there are four")
    write_file("pages/upper", file_text(upper) + each(" ".repeat(46), " ", "\t") + "\n")
    write_file("pages/lower", file_text(lower))
    expect join_pages().exit_code == 1
    expect result_file("map.txt").lines()[14] == " ! !!!  !   !!!   !  !!!  ! !!!  !       !    "
  })
}

test "--margins counts empty lines, and leaves the others as empty land" with scenarios {
  with_tool(() => {
    [_, upper, lower, _] = quarters(parcels) else panic("there are four")
    write_file("pages/upper", "\nLAND REGISTRY\n{file_text(upper)}")
    write_file("pages/lower", "\nLAND REGISTRY\n{file_text(lower).replace("157", "1*7")}\n")
    expect join_pages("--margins 2,0,0,0") == CommandResult {
      exit_code: 1,
      stdout: "2 pages in 1 piece: 1 disagreement, 0 holes, 0 unused matches\n",
    }

    expect result_file("problems.txt").contains("\"*\" in pages/lower line 4, column 30\n")
    expect result_file("map.txt").lines()[22..] == [" ".repeat(46)]
  })
}

test "a page that was printed twice keeps the part that its neighbor lacks" with scenarios {
  with_tool(() => {
    map = survey.parcel_map(3, 96, 20)
    pages = cut_all(map, [0, 0, 40], [0], 56, 20).map(page => headed(framed(page, dashes)))
    write_pages(pages)
    expect_margins("2,1,1,1", 0, "3 pages in 1 piece: 0 disagreements")
    expect_map(map)
  })
}

test "four prints of one page among seven aren't taken for margin" with scenarios {
  with_tool(() => {
    pages = quarters(parcels).map(page => headed(framed(page, dashes)))
    reprinted = pages + List.filled(3, pages[1])
    write_pages(reprinted)
    expect_margins("2,1,1,1", 0, "7 pages in 1 piece: 0 disagreements")
    expect_map(parcels)
  })
}

test "two prints of a page keep the edges of a parcel in open land" with scenarios {
  with_tool(() => {
    map = page_of("map", [
      "     +-------+                      ",
      "     |  101  |                      ",
      "     +-------+                      ",
      "                                    ",
      "                                    ",
      "                      +-------+     ",
      "                      |  102  |     ",
      "                      +-------+     ",
    ])

    write_pages([map, map])
    expect_margins("0", 0, "2 pages in 1 piece: 0 disagreements")
    expect_map(map)
  })
}

test "an indent is stripped, though its first column falls on empty land" with scenarios {
  with_tool(() => {
    map = page_of("map", [
      "+----+        +-----------------------+     ",
      "| 99 |        |  101  102  103  104   |     ",
      "+----+        |  105  106  107  108   |     ",
      "              |  109  110  111  112   |     ",
      "              +-----------------------+     ",
      "                                      +----+",
    ])

    pages = [(0, 39), (15, 29)][..].map(((x, width)) => { indented(cut(map, x, 0, width, 6), 4) })

    write_pages(pages)
    expect_margins("0,0,0,4", 0, "2 pages in 1 piece: 0 disagreements")
    expect_map(map)
  })
}

test "a page that lost a line doesn't get a line of the map stripped" with scenarios {
  with_tool(() => {
    map = replaced(estate, "Lot", "   ")
    write_pages([cut(map, 0, 0, 60, 22), without_line(cut(map, 30, 0, 46, 22), 6)])
    expect join_pages().exit_code == 1
    expect result_file("index.txt").ends_with("Stripped margins: none\n")
  })
}

test "a single column of an estate keeps the ends of its boundaries" with scenarios {
  with_tool(() => {
    map = cut(estate, 0, 0, 40, 22)
    write_pages([cut(map, 0, 0, 40, 14), cut(map, 0, 8, 40, 14)])
    expect_margins("0", 0, "2 pages in 1 piece: 0 disagreements")
    expect_map(map)
  })
}

test "a single row of pages keeps its last row of lots, and loses a footer" with scenarios {
  with_tool(() => {
    // The numbers are on the last of each lot's three lines.
    map = Grid { lot_width: 12, label_line: 2 }.numbered(96, 12, row_step: 9, caption: "Lot ")
    var pages = cut_all(map, [24, 48, 0], [0], 48, 12)
    pages[0] = replaced(pages[0], "130", "1*0")
    has_margins = each(false, true)
    if has_margins {
      pages = pages.map(page => {
        with_lines(page, ["LAND REGISTRY  plan 4471"], ["Crown copyright 1987"])
      })
    }

    sizes = if has_margins { "1,0,1,0" } else { "0" }
    write_pages(pages)
    expect_margins(sizes, 1, "3 pages in 1 piece: 1 disagreement")
    expect_map(replaced(map, "130", "1!0"))
  })
}

fn run_decided(decided: Str, options: Str = "--margins 0") -> CommandResult {
  write_file("decisions", decided)
  join_pages("--decisions decisions {options}")
}

// Each page is 40 columns wide. b begins 18 columns after a, and c begins 26 after b.
const row_of_three: List<Page> = [
  page_of("a", [
    "+------------+--------------+-----------",
    "|    118     |     115      |      112  ",
    "|            |              +-----------",
    "+------------+--------------+           ",
    "|    117     |     114      |      111  ",
    "|            +--------------+           ",
    "+------------+              +-----------",
    "|    116     |     113      |      110  ",
    "|            |              |           ",
    "+------------+--------------+-----------",
  ]),
  page_of("b", [
    "----------+---------------+-------------",
    " 115      |      112      |             ",
    "          +---------------+     109     ",
    "----------+               |             ",
    " 114      |      111      +-------------",
    "----------+               |     108     ",
    "          +---------------+-------------",
    " 113      |      110      |     107     ",
    "          |               |             ",
    "----------+---------------+-------------",
  ]),
  page_of("c", [
    "+-------------+------------+-----------+",
    "|             |    106     |    104    |",
    "+     109     |            |           |",
    "|             +------------+-----------+",
    "+-------------+    105     |    103    |",
    "|     108     +--------+---+-----------+",
    "+-------------+        |               |",
    "|     107     |  102   |      101      |",
    "|             |        |               |",
    "+-------------+--------+---------------+",
  ]),
]

const left_half: Page = page_of("left_half", [
  "+------------+----------+-----",
  "|    115     |   113    |   10",
  "+------------+----------+-----",
  "|    114     |   112    |     ",
  "|            |          |   10",
  "+----------+-+----------+     ",
  "|          |            +-----",
  "|   111    |    110     |     ",
  "|          |            |     ",
  "+----------+------------+-----",
])

const right_half: Page = page_of("right_half", [
  "----+---------------+--------+",
  "9   |               |  103   |",
  "----+      107      |        |",
  "    |               +--------+",
  "8   +---------------+  102   |",
  "    |      106      |        |",
  "----+-----+---------+--------+",
  " 105      |   104   |  101   |",
  "          |         |        |",
  "----------+---------+--------+",
])

test "pages that only touch can be joined, and so can a blank one" with scenarios {
  with_tool(() => {
    lake = survey.land(60, 4)
    write_file("pages/spool", "{file_text(left_half)}\u{c}{file_text(right_half)}")
    write_file("pages/the lake", file_text(lake))
    decided = """
      join pages/spool#1 1 31 pages/spool#2 1 1
      join "pages/the lake" 1 1 pages/spool#1 11 1
      join pages/spool#2 11 1 "pages/the lake" 1 31
      """
    expect run_decided(decided) == CommandResult {
      stdout: "3 pages in 1 piece: 0 disagreements, 0 holes, 0 unused matches\n",
    }

    both_halves = map_lines(left_half, (y, line) => line + body_lines(right_half)[y])
    expect_map(with_lines(both_halves, [], body_lines(lake)))
    expect result_file("index.txt").contains("""
      from           to              down  right  evidence
      pages/spool#1  pages/spool#2      0     30   decided
      pages/spool#1  pages/the lake    10      0   decided
      pages/spool#2  pages/the lake    10    -30   decided

      """)
  })
}

test "a join that a match agrees with is no problem, and is listed once" with scenarios {
  with_tool(() => {
    write_pages(row_of_three)
    expect run_decided("join pages/a 1 19 pages/b 1 1\njoin pages/b 2 2 pages/a 2 20\n")
      == CommandResult {
        stdout: "3 pages in 1 piece: 0 disagreements, 0 holes, 0 unused matches\n",
      }

    expect result_file("index.txt").contains("""
      from     to       down  right  evidence
      pages/a  pages/b     0     18   decided
      pages/b  pages/c     0     26        12

      """)
  })
}

const west_sheet: Page = page_of("west_sheet", [
  "+-----------+------------+----------+---",
  "|    117    |    116     |   109    |  1",
  "+-----------+-+----------+----------+---",
  "|     115     |   112    |   108    |  1",
  "+-------------+----------+          |   ",
  "|     114     |   111    +--------+-+---",
  "|             |          |        |     ",
  "+-------------+----------+  105   |   10",
  "|     113     |   110    |        |     ",
  "+-------------+----------+--------+-----",
])

const east_sheet: Page = page_of("east_sheet", [
  "---------+----------+--------+---------+",
  " 116     |   109    |  107   |         |",
  "---------+----------+--------+   103   |",
  "  112    |   108    |  106   |         |",
  "---------+          |        +---------+",
  "  111    +--------+-+--------+   102   |",
  "         |        |          +---------+",
  "---------+  105   |   104    |   101   |",
  "  110    |        |          |         |",
  "---------+--------+----------+---------+",
])

test "a join outranks a match, and the ink that then differs is listed" with scenarios {
  with_tool(() => {
    write_file("pages/west", file_text(west_sheet))
    write_file("pages/east", file_text(east_sheet))
    expect run_decided("join pages/west 1 18 pages/east 1 1\n") == CommandResult {
      exit_code: 1,
      stdout: "2 pages in 1 piece: 34 disagreements, 0 holes, 1 unused match\n",
    }

    expect result_file("problems.txt").contains(
      "pages/west and pages/east: your decisions rule it out (the loop pages/east -> pages/west "
        + "-> pages/east is off by 0 lines and 1 column)\n"
    )
  })
}

test "pages that are to be apart aren't joined through another" with scenarios {
  with_tool(() => {
    write_pages(row_of_three)
    expect run_decided("apart pages/a pages/c\n") == CommandResult {
      exit_code: 1,
      stdout: "3 pages in 2 pieces: 0 disagreements, 0 holes, 1 unused match\n",
    }

    expect result_file("separate-1.txt") == file_text(row_of_three[2])
    expect result_file("problems.txt").contains(
      "pages/c and pages/b: your decisions rule it out (it would link pages that are to be apart)\n"
    )
  })
}

test "an old edition that's to be alone is matched with nothing" with scenarios {
  with_tool(() => {
    write_pages(row_of_three)
    old_edition = file_text(row_of_three[1]).replace("111", "777")
    write_file("pages/b-old", old_edition)
    expect run_decided("alone pages/b-old\n") == CommandResult {
      exit_code: 1,
      stdout: "4 pages in 2 pieces: 0 disagreements, 0 holes, 0 unused matches\n",
    }

    expect result_file("separate-1.txt") == old_edition
  })
}

test "decisions that can't be read or kept are refused, and nothing is written" with scenarios {
  with_tool(() => {
    write_pages(row_of_three)
    open_loop = """
      # from the surveyor's notes
      join pages/a 1 19 pages/b 1 1
      join pages/b 1 27 pages/c 1 1
      join pages/a 1 41 pages/c 1 1
      join pages/a 2 19 pages/b 2 1
      """
    expect run_decided(open_loop) == CommandResult {
      exit_code: 2,
      stderr: "mapjoin: decisions: line 4: with the joins above it, this makes a loop that doesn't close\n",
    }

    write_file("latin", [0xe9])
    write_file("unknown", "alone a")
    for (file, message) in [
      ("missing", "no such file or folder"),
      ("latin", "it isn't UTF-8 text"),
      ("unknown", "line 1: no page is named a"),
    ] {
      expect join_pages("--decisions {file}")
        == CommandResult { exit_code: 2, stderr: "mapjoin: {file}: {message}\n" }
    }

    expect scenarios.read_file("joined/index.txt") is none
  })
}

const north: Page = page_of("north", [
  "LAND REGISTRY  printed 1987-01-02",
  "----+----1----+----2----+----3----+----4",
  "+-----------+--------+--------+--------+",
  "|    125    |  121   |  120   |  119   |",
  "|           |        |        |        |",
  "+-----------+--------++-------+--------+",
  "|           |         |                |",
  "|    124    |   118   |      116       |",
  "|           |         |                |",
  "+-----------+---------+----------------+",
  "|    123    |   117   |      115       |",
  "+-----------+---------+--+-------------+",
  "|    122    |    114     |     113     |",
  "|           |            |             |",
  "+----------++------------+--+----------+",
  "|          |                |          |",
])

const south: Page = page_of("south", [
  "LAND REGISTRY  printed 1987-09-03",
  "----+----1----+----2----+----3----+----4",
  "|           |            |             |",
  "+----------++------------+--+----------+",
  "|          |                |          |",
  "|   112    |      111       |   110    |",
  "|          |                |          |",
  "+----------+-----+--------+-+----------+",
  "|      109       |  106   |    103     |",
  "|                +--------+            |",
  "+----------------+        +------------+",
  "|      108       |  105   |    102     |",
  "|                |        +------------+",
  "+----------------+--------+    101     |",
  "|      107       |  104   |            |",
  "+----------------+--------+------------+",
])

test "pages that are joined by hand lose the ruler that they'd keep otherwise" with scenarios {
  with_tool(() => {
    write_file("pages/north", file_text(north))
    write_file("pages/south", file_text(south))
    decided = "# the corner that both sheets show\n\njoin pages/north 15 12 pages/south 4 12\n"
    expect run_decided(decided, options: "") == CommandResult {
      stdout: "2 pages in 1 piece: 0 disagreements, 0 holes, 0 unused matches\n",
    }

    expect_map(page_of("map", body_lines(north)[2..] + body_lines(south)[5..]))
  })
}

test "apart and alone don't affect the margins" with scenarios {
  with_tool(() => {
    pages = quarters(parcels)
    write_pages([headed(framed(pages[1], ruled)), headed(framed(pages[0], ruled))])
    expect run_command("pages --out plain").stdout.starts_with("2 pages in 1 piece")
    expect run_decided(each("apart pages/a pages/b", "alone pages/a"), options: "").exit_code == 1
    expect [result_file("map.txt"), result_file("separate-1.txt")][..].sorted()
      == [file_text(pages[0]), file_text(pages[1])][..].sorted()
  })
}

// Only c and d overlap enough to be joined.
const thinly_overlapping: List<Page> = [
  page_of("a", [
    "LAND REGISTRY  printed 1987-04-06",
    "+----------------------------------------+",
    "|-----+------------+--------------------+|",
    "|     |            |                    ||",
    "|     |            |                    ||",
    "|     |    111     |        110         ||",
    "|     |            |                    ||",
    "|     |            |                    ||",
    "|-----+------------+-----+--------------+|",
    "|     |                  |              ||",
    "|     |                  |     103      ||",
    "|     |       108        |              ||",
    "|     |                  |              ||",
    "|     |                  +--------------+|",
    "|-----++-----------------+              ||",
    "+----------------------------------------+",
  ]),
  page_of("b", [
    "LAND REGISTRY  printed 1987-04-07",
    "+----------------------------------------+",
    "|     |       108        |              ||",
    "|     |                  |              ||",
    "|     |                  +--------------+|",
    "|-----++-----------------+              ||",
    "|      |                 |     102      ||",
    "|      |                 |              ||",
    "|      |       105       |              ||",
    "|      |                 +--------------+|",
    "|      |                 |              ||",
    "|------+-----------------+     101      ||",
    "|      |       104       |              ||",
    "|      |                 |              ||",
    "|------+-----------------+--------------+|",
    "+----------------------------------------+",
  ]),
  page_of("c", [
    "LAND REGISTRY  printed 1987-12-12",
    "+----------------------------------------+",
    "||         115          |     109     |  |",
    "||                      |             |  |",
    "|+----------------------+             |  |",
    "||                      +-------------++-|",
    "||                      |              | |",
    "||         114          |              | |",
    "||                      |     107      | |",
    "||                      |              | |",
    "|+----------------------+              | |",
    "||                      +--------------+-|",
    "||         113          |     106      | |",
    "||                      |              | |",
    "|+----------------------+--------------+-|",
    "+----------------------------------------+",
  ]),
  page_of("d", [
    "LAND REGISTRY  printed 1987-10-17",
    "+----------------------------------------+",
    "|+----------------------+-------------+--|",
    "||                      |             |  |",
    "||         117          |             |  |",
    "||                      |     112     |  |",
    "|+----------------------+             |  |",
    "||         116          |             |  |",
    "||                      +-------------+--|",
    "|+----------------------+             |  |",
    "||                      |             |  |",
    "||         115          |     109     |  |",
    "||                      |             |  |",
    "|+----------------------+             |  |",
    "||                      +-------------++-|",
    "+----------------------------------------+",
  ]),
]

const three_pieces = CommandResult {
  exit_code: 1,
  stdout: "4 pages in 3 pieces: 0 disagreements, 0 holes, 0 unused matches\n",
}

test "likely joins are suggested, and accepting them gives one map" with scenarios {
  with_tool(() => {
    write_pages(thinly_overlapping)
    expect join_pages() == three_pieces
    expect result_file("suggestions.txt") == """
      # evidence 5: separate-1.txt and separate-2.txt
      join pages/a 12 15 pages/b 3 15
      # evidence 2: separate-2.txt and map.txt
      join pages/b 6 7 pages/c 6 39

      """
    expect run_command("pages --out again --decisions joined/suggestions.txt") == joined_whole
    expect scenarios.read_file("again/suggestions.txt") is none
    map = scenarios.read_file("again/map.txt") else ""
    expect map.lines().map(line => line.size) == List.filled(22, 72)
  })
}

// Returns the name and the bytes of every file below a folder.
fn contents_of(folder: Str) -> Map<Text, List<u8>> {
  scenarios.main_host().edit_disk(disk => {
    var found = Map<Text, List<u8>>()
    for path, bytes in disk.files {
      if path.strip_prefix("{folder}/") is some(name) { found[name] = bytes }
    }

    found
  })
}

fn not_saved(why: Str) -> CommandResult {
  CommandResult { exit_code: 3, stderr: "mapjoin: can't save the results: {why}\n" }
}

const first_join = "join pages/a 12 15 pages/b 3 15\n"

test "--replace goes from three pieces to one map and back, in one folder" with scenarios {
  with_tool(() => {
    write_pages(thinly_overlapping)
    write_file("decisions", "{first_join}join pages/b 6 7 pages/c 6 39\n")
    write_file("mistyped", "{first_join}alone pages/z\n")
    expect join_pages("--replace") == three_pieces
    first = contents_of("joined")
    expect first.size == 6

    expect join_pages("--decisions decisions") == not_saved(
      "joined: it already exists, and has earlier results. To replace them, add --replace"
    )

    mistyped = join_pages("--replace --decisions mistyped")
    expect mistyped.exit_code == 2 and mistyped.stdout == "" and mistyped.stderr.contains("line 2")
    for bad in ["missing", "--margins 1,0", "--replace=yes"] {
      expect join_pages("--replace {bad}").exit_code == 2
    }

    expect contents_of("joined") == first
    expect run_command("joined/separate-2.txt --out still-there")
      == CommandResult { stdout: "1 page in 1 piece: 0 disagreements, 0 holes, 0 unused matches\n" }

    expect join_pages("--replace --decisions decisions") == joined_whole
    expect contents_of("joined").keys().sorted() == ["index.txt", "map.txt", "problems.txt"]
    expect result_file("map.txt").lines().map(line => line.size) == List.filled(22, 72)
    expect run_command("joined/separate-1.txt --out gone") == CommandResult {
      exit_code: 2,
      stderr: "mapjoin: joined/separate-1.txt: no such file or folder\n",
    }

    expect join_pages("--replace") == three_pieces
    expect contents_of("joined") == first
    expect run_command("pages --out missing/joined --replace")
      == not_saved("missing/joined: no such file or folder")
  })
}

const jobs: List<Text> = ["in", "odd", "pages", "pages --decisions one", "pages --min-evidence 99"]

test "after any earlier run, --replace gives what a new folder gets" with scenarios {
  with_tool(() => {
    write_pages(thinly_overlapping)
    write_file("one", first_join)
    write_file("odd/a\n\nb", west)
    write_file("odd/the \"old\"  mill", east.replace("102", "902"))
    write_file("odd/void", "")
    _ = run_command("{jobs[each(0..5)]} -o joined")
    job = jobs[each(0..5)]
    expect run_command("{job} -o joined --replace") == run_command("{job} -o new")
    expect contents_of("joined") == contents_of("new") and contents_of("new").has("map.txt")
  })
}

test "--replace doesn't need the results that I've taken away" with scenarios {
  with_tool(() => {
    write_pages(thinly_overlapping)
    expect join_pages() == three_pieces
    first = contents_of("joined")
    scenarios.remove_file("joined/{each("map.txt", "separate-1.txt", "problems.txt")}")
    expect join_pages("--replace") == three_pieces
    expect contents_of("joined") == first
  })
}

test "--replace leaves a folder alone if it has a file of mine too" with scenarios {
  with_tool(() => {
    expect run_command("in -o joined").exit_code == 0
    mine = each("notes", ".hidden", "separate-1.txt", "suggestions.txt", "old/map.txt")
    write_file("joined/{mine}", "mine")
    before = contents_of("joined")
    expect run_command("in/west -o joined --replace") == not_saved(
      "joined/{mine.cut('/').0} isn't an earlier result, so move it out of the folder first"
    )

    expect contents_of("joined") == before
  })
}

test "--replace leaves my own folder alone, even if its files are named like results"
    with scenarios {
  with_tool(() => {
    for name in ["map.txt", "index.txt", "problems.txt"] { write_file("mine/{name}", west) }
    before = (contents_of("in"), contents_of("mine"))
    (out, name) = each(("mine", "mine"), ("in", "in"), ("in/west", "west"))
    expect run_command("in -o {out}") == not_saved("{name}: it already exists")
    expect run_command("in -o {out} --replace") == not_saved(
      "{name}: it already exists, and isn't a folder with the index.txt of an earlier run"
    )

    expect (contents_of("in"), contents_of("mine")) == before
  })
}

test "--replace doesn't take away the run's own pages or decisions" with scenarios {
  with_tool(() => {
    write_pages(thinly_overlapping)
    expect join_pages() == three_pieces
    before = contents_of("joined")
    for (start, input) in [
      ("pages --decisions", "joined/suggestions.txt"),
      ("pages", "pages/../joined/separate-1.txt"),
      ("--margins 0", "joined"),
    ] {
      expect run_command("{start} {input} -o joined --replace")
        == not_saved("{input} is an input, so copy it out of the folder first")
    }

    expect contents_of("joined") == before
  })
}

test "--replace works on a subfolder of the pages' folder" with scenarios {
  with_tool(() => {
    for _ in 0..2 {
      expect run_command("in -o in/joined --replace").exit_code == 0
    }

    expect scenarios.read_file("in/joined/map.txt") == whole
  })
}

test "whatever fails, the folder has all the old results or all the new" with scenarios {
  with_tool(() => {
    expect run_command("in -o o --min-evidence 10").exit_code == 1
    check_all_or_nothing("in -o o --replace")
  })
}

test "two runs that replace one folder don't mix their results" with scenarios {
  with_tool(() => {
    expect run_command("in -o o --min-evidence 10").exit_code == 1
    check_concurrent("in -o o --replace", "in/west -o o --replace", busy: ["it's busy"])
  })
}

test "two runs with --replace into a new folder don't mix their results" with scenarios {
  with_tool(() => {
    // The later one found no results to replace, so it gives way, and works the next time.
    gives_way: List<Text> = ["it's busy", "it already exists\n"]
    check_concurrent("in -o o --replace", "in/west -o o --replace", busy: gives_way)
  })
}

// Returns true once a run has begun its last file, beside the folder that it's replacing.
fn is_nearly_saved() -> Bool {
  contents_of(".partial-tree-of-o").any((path, _) => path.ends_with("/problems.txt"))
    or scenarios.read_file("o/separate-1.txt") is none
}

test "a file that I save in the folder while the new results are being made is kept"
    with scenarios {
  with_tool(() => {
    expect run_command("in -o o --min-evidence 10").exit_code == 1
    var before = contents_of("o")
    operation = each(1..=70)
    (ran, wrote) = sim.pause_at_file_operation(
      operation,
      1m,
      () => run_command("in -o o --replace"),
      _ => {
        if is_nearly_saved() { return false }
        write_file("o/notes", "mine")
        true
      },
    )

    if operation == 1 { expect wrote == true }
    if operation == 70 { expect wrote == false }  // So no operation was left out.
    if wrote == true {
      before["notes"] = copy "mine".bytes
      expect ran.exit_code == 3 and contents_of("o") == before
    } else {
      expect ran.exit_code == 0 and scenarios.read_file("o/map.txt") == whole
    }
  })
}

test "a trailer below one page's frame costs the others no lots, and is listed" with scenarios {
  with_tool(() => {
    map = cut(block(11, 12), 0, 0, 100, 35)
    var pages = cut_all(map, [0, 41], [0, 14], 59, 21).map(page => framed(page))
    pages[1] = with_lines(pages[1], [], ["", "END OF JOB"])
    write_pages(pages)
    expect join_pages() == joined_whole
    expect_map(map)
    expect result_file("index.txt").contains("bottom  pages/b  END OF JOB\n")
  })
}

test "a title on one page and a trailer on another go with their frames" with scenarios {
  with_tool(() => {
    var pages = cut_all(block(10, 11), [0, 40], [0, 14], 61, 20).map(page => framed(page))
    pages[0] = with_lines(pages[0], ["PARISH OF NORTH MOOR", ""], [])
    pages[3] = with_lines(pages[3], [], ["END OF JOB"])
    write_pages(pages)
    expect join_pages() == joined_whole
    expect_map(block(10, 11))
    expect result_file("index.txt").contains("top     pages/a  PARISH OF NORTH MOOR\n")
  })
}

test "if most framed pages show empty land, only their frames go" with scenarios {
  with_tool(() => {
    map = survey.land(140, 48, List.filled_by(4, i => survey.lot_at(44 + 10 * i, 22)))
    write_pages(cut_all(map, [0, 40, 80], [0, 14, 28], 60, 20).map(page => framed(page)))
    expect join_pages() == CommandResult {
      exit_code: 1,
      stdout: "9 pages in 8 pieces: 0 disagreements, 0 holes, 0 unused matches\n",
    }

    expect_map(cut(map, 0, 14, 100, 20))
    expect result_file("separate-1.txt") == file_text(survey.land(60, 20))
  })
}

test "an estate keeps its sides among more pages of empty land" with scenarios {
  with_tool(() => {
    pages = cut_all(block(10, 11), [0, 40], [0, 14], 61, 20) + List.filled(5, survey.land(61, 20))
    write_pages(pages.map(page => framed(page)))
    expect join_pages().stdout
      == "9 pages in 6 pieces: 0 disagreements, 0 holes, 0 unused matches\n"
    expect_map(block(10, 11))
  })
}

test "two blocks that are each numbered from 101 stay side by side" with scenarios {
  with_tool(() => {
    map = survey.side_by_side([block(8, 11), block(7, 11)])
    write_pages(cut_all(map, [0, 40, 80, 120], [0, 14], 60, 20))
    write_file("decisions", each("", "join pages/b 1 41 pages/c 1 1"))
    expect join_pages("--decisions decisions") == CommandResult {
      exit_code: 1,
      stdout: "8 pages in 1 piece: 0 disagreements, 0 holes, 4 unused matches\n",
    }

    expect_map(map)
  })
}

test "a boundary that both pages show isn't stripped" with scenarios {
  with_tool(() => {
    lots = [survey.lot_at(5, 2, 14, 5), survey.lot_at(4, 9, 9, 3), survey.lot_at(12, 9, 9, 3)]
    map = survey.land(40, 20, lots)
    pages = cut_all(map, [0], [0, 6], 40, 14)
    write_pages(pages)
    expect_margins("0", 0, "2 pages in 1 piece: 0 disagreements")
    expect_map(map)
    expect result_file("index.txt").ends_with("Stripped margins: none\n")
  })
}

test "narrower pages lose their centered title" with scenarios {
  with_tool(() => {
    pages = cut_all(block(10, 13), [0, 30, 60], [0, 12, 24], 50, 16).map(page => {
      indent = (page.body.width() - 21) / 2
      with_lines(page, [" ".repeat(indent) + "LAND REGISTRY OF NORTH"], [])
    })

    write_pages(pages)
    expect join_pages().stdout == "9 pages in 1 piece: 0 disagreements, 0 holes, 0 unused matches\n"
    expect_map(block(10, 13))
  })
}

test "shorter pages lose their line numbers" with scenarios {
  with_tool(() => {
    pages = cut_all(block(8, 11), [0, 31], [0, 13, 26], 50, 20)
      .map(page => { map_lines(page, (y, line) => "{y + 1} ".pad_start(3) + line) })

    write_pages(pages)
    expect_margins("0,0,0,3", 0, "6 pages in 1 piece: 0 disagreements")
    expect_map(block(8, 11))
  })
}

test "a header doesn't join two blank pages, but I can" with scenarios {
  with_tool(() => {
    header: List<Text> = ["DRAINAGE BOARD  scale 1:2500  survey 1987  plan 4471"]
    pages = cut_all(block(10, 11), [0, 40], [0, 14], 61, 20)
        .map(page => with_lines(framed(page), ["LAND REGISTRY"], []))
      + List.filled(2, with_lines(survey.land(61, 20), header, []))
    write_pages(pages)
    expect join_pages(each("", "--min-evidence 20")) == CommandResult {
      exit_code: 1,
      stdout: "6 pages in 3 pieces: 0 disagreements, 0 holes, 0 unused matches\n",
    }

    expect_map(block(10, 11))
    expect scenarios.read_file("joined/suggestions.txt") is none

    write_file("decisions", "join pages/e 1 1 pages/f 1 1")
    expect join_pages("--replace --decisions decisions").stdout.starts_with("6 pages in 2 pieces")
  })
}
