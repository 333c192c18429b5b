// What's stripped as margin, and what's kept as map.
import server/scenarios { CommandResult, run_command, write_file }
import ../geometry { Point }
import ../main { east, expect_map, join_pages, result_file, west, whole, with_tool, write_pages }
import ../margin_styles { framed, indented, with_lines }
import ../printout { Page }
import ../survey {
  Grid, block, cut, cut_all, file_text, map_lines, page_of, replaced, without_line,
}
import ./samples { dashes, headed, joined_whole, parcels, quarters, ruled }

// Joins the pages without options. Every file has to be the same as when the margins are given.
fn expect_margins(sizes: Str, exit_code: u8, summary: Str) {
  expected = CommandResult { exit_code, stdout: "{summary}, 0 holes, 0 unused matches\n" }
  expect join_pages() == expected
  expect run_command("pages --out counted --margins {sizes}") == expected
  for name in ["index.txt", "problems.txt"] {
    expect scenarios.read_file("counted/{name}") == result_file(name)
  }
}

// Margins that are given

test "--margins strips every page, and the index says what went" with scenarios {
  with_tool(() => {
    write_file("in/west", "Monday\n{west}")
    write_file("in/east", "in ink\n{east}")
    expect run_command("in -o o --margins 1,0,0,0").exit_code == 0
    expect scenarios.read_file("o/map.txt") == whole
    index = scenarios.read_file("o/index.txt") else ""
    expect index.contains("in/east  map.txt     1       7       5     21          2            1\n")
    expect index.ends_with("Stripped margins\ntop  in/west  Monday\ntop  in/east  in ink\n")
    expect run_command("in -o p --margins 1,0").exit_code == 2
  })
}

test "--margins counts empty lines, and leaves the others as empty land" with scenarios {
  with_tool(() => {
    [_, upper, lower, _] = quarters(parcels) else panic("there are four")
    write_file("pages/upper", "\nLAND REGISTRY\n{file_text(upper)}")
    write_file("pages/lower", "\nLAND REGISTRY\n{file_text(lower).replace("157", "1*7")}\n")
    expect join_pages("--margins 2,0,0,0") == CommandResult {
      exit_code: 1,
      stdout: "2 pages in 1 piece: 1 disagreement, 0 holes, 0 unused matches\n",
    }

    expect result_file("problems.txt").contains("\"*\" in pages/lower line 4, column 30\n")
    expect result_file("map.txt").lines()[22..] == [" ".repeat(46)]
  })
}

// Margins of each kind

test "a frame with sides of I is stripped, even if the boundaries are I too" with scenarios {
  with_tool(() => {
    boundary = each("|", "I")
    map = replaced(parcels, "|", boundary)
    pages = quarters(map).map(page => headed(framed(page, dashes)))
    write_pages(pages)
    expect_margins("2,1,1,1", 0, "4 pages in 1 piece: 0 disagreements")
    expect_map(map)
    expect result_file("index.txt").contains("left    4 pages  IIIIIIIIIIIIII\n")
  })
}

test "a column ruler and line numbers are stripped" with scenarios {
  with_tool(() => {
    pages = quarters(parcels).map(page => {
      numbered = map_lines(page, (y, line) => "{y + 1} |".pad_start(4) + line)
      with_lines(numbered, ["    {"0123456789".repeat(5)[..46]}"], [])
    })

    write_pages(pages)
    expect_margins("1,0,0,4", 0, "4 pages in 1 piece: 0 disagreements")
    expect_map(parcels)
  })
}

test "feed holes are stripped" with scenarios {
  with_tool(() => {
    pages = quarters(parcels).map(page => { map_lines(headed(page), (_, line) => "o  {line}  o") })

    write_pages(pages)
    expect_margins("1,3,0,3", 0, "4 pages in 1 piece: 0 disagreements")
    expect_map(parcels)
  })
}

test "a misprint inside a ruler frame is the only disagreement" with scenarios {
  with_tool(() => {
    var pages = quarters(parcels).map(page => headed(framed(page, ruled)))
    pages[1] = replaced(pages[1], "187", "137")
    map = replaced(parcels, "187", "1!7")
    write_pages(pages)
    expect_margins("2,1,1,1", 1, "4 pages in 1 piece: 1 disagreement")
    expect_map(map)
    expect result_file("problems.txt").contains("map.txt line 3, column 40\n")
  })
}

test "an indent is stripped, though its first column falls on empty land" with scenarios {
  with_tool(() => {
    map = page_of("map", [
      "+----+        +-----------------------+     ",
      "| 99 |        |  101  102  103  104   |     ",
      "+----+        |  105  106  107  108   |     ",
      "              |  109  110  111  112   |     ",
      "              +-----------------------+     ",
      "                                      +----+",
    ])

    pages = [(0, 39), (15, 29)][..].map(((x, width)) => { indented(cut(map, x, 0, width, 6), 4) })

    write_pages(pages)
    expect_margins("0,0,0,4", 0, "2 pages in 1 piece: 0 disagreements")
    expect_map(map)
  })
}

test "narrower pages lose their centered title" with scenarios {
  with_tool(() => {
    pages = cut_all(block(10, 13), [0, 30, 60], [0, 12, 24], 50, 16).map(page => {
      indent = (page.body.width() - 21) / 2
      with_lines(page, [" ".repeat(indent) + "LAND REGISTRY OF NORTH"], [])
    })

    write_pages(pages)
    expect join_pages().stdout == "9 pages in 1 piece: 0 disagreements, 0 holes, 0 unused matches\n"
    expect_map(block(10, 13))
  })
}

test "shorter pages lose their line numbers" with scenarios {
  with_tool(() => {
    pages = cut_all(block(8, 11), [0, 31], [0, 13, 26], 50, 20)
      .map(page => { map_lines(page, (y, line) => "{y + 1} ".pad_start(3) + line) })

    write_pages(pages)
    expect_margins("0,0,0,3", 0, "6 pages in 1 piece: 0 disagreements")
    expect_map(block(8, 11))
  })
}

// Lines of the map that the pages repeat

// A regular estate, with lots 101 to 107 in its first row and 201 to 207 in its last.
const estate: Page = Grid { lot_height: 2 }.numbered(76, 22, row_step: 10, caption: "Lot ")

test "a regular estate keeps its last row of lots" with scenarios {
  with_tool(() => {
    write_pages(quarters(estate))
    expect_margins("0", 0, "4 pages in 1 piece: 0 disagreements")
    expect_map(estate)
    expect result_file("index.txt").ends_with("Stripped margins: none\n")
  })
}

test "a misprint in an estate's last row of lots is a disagreement" with scenarios {
  with_tool(() => {
    var pages = quarters(estate)
    pages[0] = replaced(pages[0], "204", "284")
    map = replaced(estate, "204", "2!4")
    write_pages(pages)
    expect_margins("0", 1, "4 pages in 1 piece: 1 disagreement")
    expect_map(map)
    expect result_file("problems.txt").contains("map.txt line 22, column 38\n")
  })
}

test "a page that lost a line doesn't get a line of the map stripped" with scenarios {
  with_tool(() => {
    map = replaced(estate, "Lot", "   ")
    write_pages([cut(map, 0, 0, 60, 22), without_line(cut(map, 30, 0, 46, 22), 6)])
    expect join_pages().exit_code == 1
    expect result_file("index.txt").ends_with("Stripped margins: none\n")
  })
}

test "a single column of an estate keeps the ends of its boundaries" with scenarios {
  with_tool(() => {
    map = cut(estate, 0, 0, 40, 22)
    write_pages([cut(map, 0, 0, 40, 14), cut(map, 0, 8, 40, 14)])
    expect_margins("0", 0, "2 pages in 1 piece: 0 disagreements")
    expect_map(map)
  })
}

test "a single row of pages keeps its last row of lots, and loses a footer" with scenarios {
  with_tool(() => {
    // The numbers are on the last of each lot's three lines.
    map = Grid { lot_width: 12, label_line: 2 }.numbered(96, 12, row_step: 9, caption: "Lot ")
    var pages = cut_all(map, [24, 48, 0], [0], 48, 12)
    pages[0] = replaced(pages[0], "130", "1*0")
    has_margins = each(false, true)
    if has_margins {
      pages = pages.map(page => {
        with_lines(page, ["LAND REGISTRY  plan 4471"], ["Crown copyright 1987"])
      })
    }

    sizes = if has_margins { "1,0,1,0" } else { "0" }
    write_pages(pages)
    expect_margins(sizes, 1, "3 pages in 1 piece: 1 disagreement")
    expect_map(replaced(map, "130", "1!0"))
  })
}

test "a boundary that both pages show isn't stripped" with scenarios {
  with_tool(() => {
    lots = [survey.lot_at(5, 2, 14, 5), survey.lot_at(4, 9, 9, 3), survey.lot_at(12, 9, 9, 3)]
    map = survey.land(40, 20, lots)
    pages = cut_all(map, [0], [0, 6], 40, 14)
    write_pages(pages)
    expect_margins("0", 0, "2 pages in 1 piece: 0 disagreements")
    expect_map(map)
    expect result_file("index.txt").ends_with("Stripped margins: none\n")
  })
}

// Pages that were printed again

test "a page that was printed twice keeps the part that its neighbor lacks" with scenarios {
  with_tool(() => {
    map = survey.parcel_map(3, 96, 20)
    pages = cut_all(map, [0, 0, 40], [0], 56, 20).map(page => headed(framed(page, dashes)))
    write_pages(pages)
    expect_margins("2,1,1,1", 0, "3 pages in 1 piece: 0 disagreements")
    expect_map(map)
  })
}

test "four prints of one page among seven aren't taken for margin" with scenarios {
  with_tool(() => {
    pages = quarters(parcels).map(page => headed(framed(page, dashes)))
    reprinted = pages + List.filled(3, pages[1])
    write_pages(reprinted)
    expect_margins("2,1,1,1", 0, "7 pages in 1 piece: 0 disagreements")
    expect_map(parcels)
  })
}

test "two prints of a page keep the edges of a parcel in open land" with scenarios {
  with_tool(() => {
    map = page_of("map", [
      "     +-------+                      ",
      "     |  101  |                      ",
      "     +-------+                      ",
      "                                    ",
      "                                    ",
      "                      +-------+     ",
      "                      |  102  |     ",
      "                      +-------+     ",
    ])

    write_pages([map, map])
    expect_margins("0", 0, "2 pages in 1 piece: 0 disagreements")
    expect_map(map)
  })
}

// Lines outside a frame

test "a trailer below one page's frame costs the others no lots, and is listed" with scenarios {
  with_tool(() => {
    map = cut(block(11, 12), 0, 0, 100, 35)
    var pages = cut_all(map, [0, 41], [0, 14], 59, 21).map(page => framed(page))
    pages[1] = with_lines(pages[1], [], ["", "END OF JOB"])
    write_pages(pages)
    expect join_pages() == joined_whole
    expect_map(map)
    expect result_file("index.txt").contains("bottom  pages/b  END OF JOB\n")
  })
}

test "a title on one page and a trailer on another go with their frames" with scenarios {
  with_tool(() => {
    var pages = cut_all(block(10, 11), [0, 40], [0, 14], 61, 20).map(page => framed(page))
    pages[0] = with_lines(pages[0], ["PARISH OF NORTH MOOR", ""], [])
    pages[3] = with_lines(pages[3], [], ["END OF JOB"])
    write_pages(pages)
    expect join_pages() == joined_whole
    expect_map(block(10, 11))
    expect result_file("index.txt").contains("top     pages/a  PARISH OF NORTH MOOR\n")
  })
}

// Empty land

test "a ruler frame doesn't join blank pages, or one with a straight line" with scenarios {
  with_tool(() => {
    empty = survey.land(46, 14)
    var road = empty
    survey.overprint(edit road, Point { x: 0, y: 6 }, "-".repeat(46))
    pages = (quarters(parcels) + [empty, empty, road]).map(page => headed(framed(page, ruled)))
    write_pages(pages)
    expect_margins("2,1,1,1", 1, "7 pages in 4 pieces: 0 disagreements")
    expect_map(parcels)
  })
}

test "if most framed pages show empty land, only their frames go" with scenarios {
  with_tool(() => {
    map = survey.land(140, 48, List.filled_by(4, i => survey.lot_at(44 + 10 * i, 22)))
    write_pages(cut_all(map, [0, 40, 80], [0, 14, 28], 60, 20).map(page => framed(page)))
    expect join_pages() == CommandResult {
      exit_code: 1,
      stdout: "9 pages in 8 pieces: 0 disagreements, 0 holes, 0 unused matches\n",
    }

    expect_map(cut(map, 0, 14, 100, 20))
    expect result_file("separate-1.txt") == file_text(survey.land(60, 20))
  })
}

test "an estate keeps its sides among more pages of empty land" with scenarios {
  with_tool(() => {
    pages = cut_all(block(10, 11), [0, 40], [0, 14], 61, 20) + List.filled(5, survey.land(61, 20))
    write_pages(pages.map(page => framed(page)))
    expect join_pages().stdout
      == "9 pages in 6 pieces: 0 disagreements, 0 holes, 0 unused matches\n"
    expect_map(block(10, 11))
  })
}
