// The user's decisions, and the suggestions that can be added to them.
import server/scenarios { CommandResult, run_command, write_file }
import ../main { expect_map, join_pages, result_file, with_tool, write_pages }
import ../margin_styles { framed, with_lines }
import ../printout { Page }
import ../survey { body_lines, file_text, map_lines, page_of }
import ./samples {
  headed, joined_whole, parcels, quarters, ruled, thinly_overlapping, three_pieces,
}

fn run_decided(decided: Str, options: Str = "--margins 0") -> CommandResult {
  write_file("decisions", decided)
  join_pages("--decisions decisions {options}")
}

// Each page is 40 columns wide. b begins 18 columns after a, and c begins 26 after b.
const row_of_three: List<Page> = [
  page_of("a", [
    "+------------+--------------+-----------",
    "|    118     |     115      |      112  ",
    "|            |              +-----------",
    "+------------+--------------+           ",
    "|    117     |     114      |      111  ",
    "|            +--------------+           ",
    "+------------+              +-----------",
    "|    116     |     113      |      110  ",
    "|            |              |           ",
    "+------------+--------------+-----------",
  ]),
  page_of("b", [
    "----------+---------------+-------------",
    " 115      |      112      |             ",
    "          +---------------+     109     ",
    "----------+               |             ",
    " 114      |      111      +-------------",
    "----------+               |     108     ",
    "          +---------------+-------------",
    " 113      |      110      |     107     ",
    "          |               |             ",
    "----------+---------------+-------------",
  ]),
  page_of("c", [
    "+-------------+------------+-----------+",
    "|             |    106     |    104    |",
    "+     109     |            |           |",
    "|             +------------+-----------+",
    "+-------------+    105     |    103    |",
    "|     108     +--------+---+-----------+",
    "+-------------+        |               |",
    "|     107     |  102   |      101      |",
    "|             |        |               |",
    "+-------------+--------+---------------+",
  ]),
]

// Joins

const left_half: Page = page_of("left_half", [
  "+------------+----------+-----",
  "|    115     |   113    |   10",
  "+------------+----------+-----",
  "|    114     |   112    |     ",
  "|            |          |   10",
  "+----------+-+----------+     ",
  "|          |            +-----",
  "|   111    |    110     |     ",
  "|          |            |     ",
  "+----------+------------+-----",
])

const right_half: Page = page_of("right_half", [
  "----+---------------+--------+",
  "9   |               |  103   |",
  "----+      107      |        |",
  "    |               +--------+",
  "8   +---------------+  102   |",
  "    |      106      |        |",
  "----+-----+---------+--------+",
  " 105      |   104   |  101   |",
  "          |         |        |",
  "----------+---------+--------+",
])

test "pages that only touch can be joined, and so can a blank one" with scenarios {
  with_tool(() => {
    lake = survey.land(60, 4)
    write_file("pages/spool", "{file_text(left_half)}\u{c}{file_text(right_half)}")
    write_file("pages/the lake", file_text(lake))
    decided = """
      join pages/spool#1 1 31 pages/spool#2 1 1
      join "pages/the lake" 1 1 pages/spool#1 11 1
      join pages/spool#2 11 1 "pages/the lake" 1 31
      """
    expect run_decided(decided) == CommandResult {
      stdout: "3 pages in 1 piece: 0 disagreements, 0 holes, 0 unused matches\n",
    }

    both_halves = map_lines(left_half, (y, line) => line + body_lines(right_half)[y])
    expect_map(with_lines(both_halves, [], body_lines(lake)))
    expect result_file("index.txt").contains("""
      from           to              down  right  evidence
      pages/spool#1  pages/spool#2      0     30   decided
      pages/spool#1  pages/the lake    10      0   decided
      pages/spool#2  pages/the lake    10    -30   decided

      """)
  })
}

test "a join that a match agrees with is no problem, and is listed once" with scenarios {
  with_tool(() => {
    write_pages(row_of_three)
    expect run_decided("join pages/a 1 19 pages/b 1 1\njoin pages/b 2 2 pages/a 2 20\n")
      == CommandResult {
        stdout: "3 pages in 1 piece: 0 disagreements, 0 holes, 0 unused matches\n",
      }

    expect result_file("index.txt").contains("""
      from     to       down  right  evidence
      pages/a  pages/b     0     18   decided
      pages/b  pages/c     0     26        12

      """)
  })
}

const west_sheet: Page = page_of("west_sheet", [
  "+-----------+------------+----------+---",
  "|    117    |    116     |   109    |  1",
  "+-----------+-+----------+----------+---",
  "|     115     |   112    |   108    |  1",
  "+-------------+----------+          |   ",
  "|     114     |   111    +--------+-+---",
  "|             |          |        |     ",
  "+-------------+----------+  105   |   10",
  "|     113     |   110    |        |     ",
  "+-------------+----------+--------+-----",
])

const east_sheet: Page = page_of("east_sheet", [
  "---------+----------+--------+---------+",
  " 116     |   109    |  107   |         |",
  "---------+----------+--------+   103   |",
  "  112    |   108    |  106   |         |",
  "---------+          |        +---------+",
  "  111    +--------+-+--------+   102   |",
  "         |        |          +---------+",
  "---------+  105   |   104    |   101   |",
  "  110    |        |          |         |",
  "---------+--------+----------+---------+",
])

test "a join outranks a match, and the ink that then differs is listed" with scenarios {
  with_tool(() => {
    write_file("pages/west", file_text(west_sheet))
    write_file("pages/east", file_text(east_sheet))
    expect run_decided("join pages/west 1 18 pages/east 1 1\n") == CommandResult {
      exit_code: 1,
      stdout: "2 pages in 1 piece: 34 disagreements, 0 holes, 1 unused match\n",
    }

    expect result_file("problems.txt").contains(
      "pages/west and pages/east: your decisions rule it out (the loop pages/east -> pages/west "
        + "-> pages/east is off by 0 lines and 1 column)\n"
    )
  })
}

const north: Page = page_of("north", [
  "LAND REGISTRY  printed 1987-01-02",
  "----+----1----+----2----+----3----+----4",
  "+-----------+--------+--------+--------+",
  "|    125    |  121   |  120   |  119   |",
  "|           |        |        |        |",
  "+-----------+--------++-------+--------+",
  "|           |         |                |",
  "|    124    |   118   |      116       |",
  "|           |         |                |",
  "+-----------+---------+----------------+",
  "|    123    |   117   |      115       |",
  "+-----------+---------+--+-------------+",
  "|    122    |    114     |     113     |",
  "|           |            |             |",
  "+----------++------------+--+----------+",
  "|          |                |          |",
])

const south: Page = page_of("south", [
  "LAND REGISTRY  printed 1987-09-03",
  "----+----1----+----2----+----3----+----4",
  "|           |            |             |",
  "+----------++------------+--+----------+",
  "|          |                |          |",
  "|   112    |      111       |   110    |",
  "|          |                |          |",
  "+----------+-----+--------+-+----------+",
  "|      109       |  106   |    103     |",
  "|                +--------+            |",
  "+----------------+        +------------+",
  "|      108       |  105   |    102     |",
  "|                |        +------------+",
  "+----------------+--------+    101     |",
  "|      107       |  104   |            |",
  "+----------------+--------+------------+",
])

test "pages that are joined by hand lose the ruler that they'd keep otherwise" with scenarios {
  with_tool(() => {
    write_file("pages/north", file_text(north))
    write_file("pages/south", file_text(south))
    decided = "# the corner that both sheets show\n\njoin pages/north 15 12 pages/south 4 12\n"
    expect run_decided(decided, options: "") == CommandResult {
      stdout: "2 pages in 1 piece: 0 disagreements, 0 holes, 0 unused matches\n",
    }

    expect_map(page_of("map", body_lines(north)[2..] + body_lines(south)[5..]))
  })
}

// Pages that are to be apart or alone

test "pages that are to be apart aren't joined through another" with scenarios {
  with_tool(() => {
    write_pages(row_of_three)
    expect run_decided("apart pages/a pages/c\n") == CommandResult {
      exit_code: 1,
      stdout: "3 pages in 2 pieces: 0 disagreements, 0 holes, 1 unused match\n",
    }

    expect result_file("separate-1.txt") == file_text(row_of_three[2])
    expect result_file("problems.txt").contains(
      "pages/c and pages/b: your decisions rule it out (it would link pages that are to be apart)\n"
    )
  })
}

test "an old edition that's to be alone is matched with nothing" with scenarios {
  with_tool(() => {
    write_pages(row_of_three)
    old_edition = file_text(row_of_three[1]).replace("111", "777")
    write_file("pages/b-old", old_edition)
    expect run_decided("alone pages/b-old\n") == CommandResult {
      exit_code: 1,
      stdout: "4 pages in 2 pieces: 0 disagreements, 0 holes, 0 unused matches\n",
    }

    expect result_file("separate-1.txt") == old_edition
  })
}

test "apart and alone don't affect the margins" with scenarios {
  with_tool(() => {
    pages = quarters(parcels)
    write_pages([headed(framed(pages[1], ruled)), headed(framed(pages[0], ruled))])
    expect run_command("pages --out plain").stdout.starts_with("2 pages in 1 piece")
    expect run_decided(each("apart pages/a pages/b", "alone pages/a"), options: "").exit_code == 1
    expect [result_file("map.txt"), result_file("separate-1.txt")][..].sorted()
      == [file_text(pages[0]), file_text(pages[1])][..].sorted()
  })
}

// Refusals

test "decisions that can't be read or kept are refused, and nothing is written" with scenarios {
  with_tool(() => {
    write_pages(row_of_three)
    open_loop = """
      # from the surveyor's notes
      join pages/a 1 19 pages/b 1 1
      join pages/b 1 27 pages/c 1 1
      join pages/a 1 41 pages/c 1 1
      join pages/a 2 19 pages/b 2 1
      """
    expect run_decided(open_loop) == CommandResult {
      exit_code: 2,
      stderr: "mapjoin: decisions: line 4: with the joins above it, this makes a loop that doesn't close\n",
    }

    write_file("latin", [0xe9])
    write_file("unknown", "alone a")
    for (file, message) in [
      ("missing", "no such file or folder"),
      ("latin", "it isn't UTF-8 text"),
      ("unknown", "line 1: no page is named a"),
    ] {
      expect join_pages("--decisions {file}")
        == CommandResult { exit_code: 2, stderr: "mapjoin: {file}: {message}\n" }
    }

    expect scenarios.read_file("joined/index.txt") is none
  })
}

// Suggestions

test "likely joins are suggested, and accepting them gives one map" with scenarios {
  with_tool(() => {
    write_pages(thinly_overlapping)
    expect join_pages() == three_pieces
    expect result_file("suggestions.txt") == """
      # evidence 5: separate-1.txt and separate-2.txt
      join pages/a 12 15 pages/b 3 15
      # evidence 2: separate-2.txt and map.txt
      join pages/b 6 7 pages/c 6 39

      """
    expect run_command("pages --out again --decisions joined/suggestions.txt") == joined_whole
    expect scenarios.read_file("again/suggestions.txt") is none
    map = scenarios.read_file("again/map.txt") else ""
    expect map.lines().map(line => line.size) == List.filled(22, 72)
  })
}
