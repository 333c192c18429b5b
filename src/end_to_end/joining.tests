// Which pages are joined, and what the results say of them.
import server/scenarios { CommandResult, run_command, write_file }
import /src/main { east, expect_map, join_pages, result_file, whole, with_tool, write_pages }
import /src/margin_styles { framed, with_lines }
import /src/survey { block, cut, cut_all, without_line }

test "two pages become a map and an index" with scenarios {
  with_tool(() => {
    write_file("in/.hidden", "\u{0}")
    write_file("in/old/page", "\u{0}")
    expect run_command("{each("in", "in/", "in/west in/east")} --out o") == CommandResult {
      stdout: "2 pages in 1 piece: 0 disagreements, 0 holes, 0 unused matches\n",
    }

    expect scenarios.read_file("o/map.txt") == whole
    expect scenarios.read_file("o/index.txt") == """
      Pages
      page     file     line  column  height  width  from line  from column
      in/west  map.txt     1       1       5     21          1            1
      in/east  map.txt     1       7       5     21          1            1

      Joins
      from     to       down  right  evidence
      in/west  in/east     0      6         9

      Stripped margins: none

      """
  })
}

test "a disagreement, a hole and a stray page are marked and listed" with scenarios {
  with_tool(() => {
    write_file("in/east", east.replace("206", "806").lines()[..4].join("\n"))
    write_file("in/stray", "\n---------\n")
    expect run_command("in -o o") == CommandResult {
      exit_code: 1,
      stdout: "3 pages in 2 pieces: 1 disagreement, 1 hole, 0 unused matches\n",
    }

    expect scenarios.read_file("o/map.txt")
      == whole.replace("206", "!06").replace("+----------+", "+-----??????")
    expect scenarios.read_file("o/separate-1.txt") == "---------\n"
    expect scenarios.read_file("o/problems.txt") == """
      Disagreements (marked !)
        map.txt line 4, column 21
          "2" in in/west line 4, column 21
          "8" in in/east line 4, column 15

      Holes (marked ?)
        map.txt within line 5, columns 22-27: 6 cells, at the edge

      Unused matches: none

      Pages that stay separate
        separate-1.txt: in/stray

      """
  })
}

test "a loop that doesn't close is listed, and the exit code says so" with scenarios {
  with_tool(() => {
    // The last page has lost a line, between the parts that it shares with its two neighbors.
    map = survey.parcel_map(1, 96, 32)
    torn = without_line(cut(map, 40, 0, 56, 32), 16)
    write_pages([cut(map, 0, 0, 56, 16), cut(map, 0, 10, 36, 12), cut(map, 0, 17, 56, 15), torn])
    expect join_pages().exit_code == 1
    expect result_file("problems.txt").contains(
      "the loop pages/b -> pages/a -> pages/d -> pages/c -> pages/b is off by 1 line and 0 columns\n"
    )
  })
}

test "--min-evidence sets how much a join needs" with scenarios {
  with_tool(() => {
    expect run_command("in -o a --min-evidence 9").stdout.starts_with("2 pages in 1 piece")
    expect run_command("in -o b --min-evidence 10").stdout.starts_with("2 pages in 2 pieces")
    expect run_command("in -o c --min-evidence 3").exit_code == 2
  })
}

test "two blocks that are each numbered from 101 stay side by side" with scenarios {
  with_tool(() => {
    map = survey.side_by_side([block(8, 11), block(7, 11)])
    write_pages(cut_all(map, [0, 40, 80, 120], [0, 14], 60, 20))
    write_file("decisions", each("", "join pages/b 1 41 pages/c 1 1"))
    expect join_pages("--decisions decisions") == CommandResult {
      exit_code: 1,
      stdout: "8 pages in 1 piece: 0 disagreements, 0 holes, 4 unused matches\n",
    }

    expect_map(map)
  })
}

test "a header doesn't join two blank pages, but I can" with scenarios {
  with_tool(() => {
    header: List<Text> = ["DRAINAGE BOARD  scale 1:2500  survey 1987  plan 4471"]
    pages = cut_all(block(10, 11), [0, 40], [0, 14], 61, 20)
        .map(page => with_lines(framed(page), ["LAND REGISTRY"], []))
      + List.filled(2, with_lines(survey.land(61, 20), header, []))
    write_pages(pages)
    expect join_pages(each("", "--min-evidence 20")) == CommandResult {
      exit_code: 1,
      stdout: "6 pages in 3 pieces: 0 disagreements, 0 holes, 0 unused matches\n",
    }

    expect_map(block(10, 11))
    expect scenarios.read_file("joined/suggestions.txt") is none

    write_file("decisions", "join pages/e 1 1 pages/f 1 1")
    expect join_pages("--replace --decisions decisions").stdout.starts_with("6 pages in 2 pieces")
  })
}
