// These tests run the real main on a simulated machine.
import server/scenarios {
  CommandResult, check_all_or_nothing, check_concurrent, run_command, write_file,
}

const west = """
  +-------+---------+--
  |  101  |   102   |
  +----+--+------+--+--
  | 17 |    205  |    2
  +----+---------+-----
  """

const east = """
  --+---------+-------+
    |   102   |  103  |
  --+------+--+-------+
      205  |    206   |
  ---------+----------+
  """

const whole = """
  +-------+---------+-------+
  |  101  |   102   |  103  |
  +----+--+------+--+-------+
  | 17 |    205  |    206   |
  +----+---------+----------+

  """

fn with_tool(scene: fn()) {
  scenarios.run(main, autostart: false, files: [("in/west", west), ("in/east", east)], scene)
}

test "two pages become a map and an index" with scenarios {
  with_tool(() => {
    write_file("in/.hidden", "\u{0}")
    write_file("in/old/page", "\u{0}")
    expect run_command("{each("in", "in/", "in/west in/east")} --out o") == CommandResult {
      stdout: "2 pages in 1 piece: 0 disagreements, 0 holes, 0 unused matches\n",
    }

    expect scenarios.read_file("o/map.txt") == whole
    expect scenarios.read_file("o/index.txt") == """
      Pages
      page     file     line  column  height  width  from line  from column
      in/west  map.txt     1       1       5     21          1            1
      in/east  map.txt     1       7       5     21          1            1

      Joins
      from     to       down  right  evidence
      in/west  in/east     0      6         9

      Stripped margins: none

      """
  })
}

test "a disagreement, a hole and a stray page are marked and listed" with scenarios {
  with_tool(() => {
    write_file("in/east", east.replace("206", "806").lines()[..4].join("\n"))
    write_file("in/stray", "\n---------\n")
    expect run_command("in -o o") == CommandResult {
      exit_code: 1,
      stdout: "3 pages in 2 pieces: 1 disagreement, 1 hole, 0 unused matches\n",
    }

    expect scenarios.read_file("o/map.txt")
      == whole.replace("206", "!06").replace("+----------+", "+-----??????")
    expect scenarios.read_file("o/separate-1.txt") == "         \n---------\n"
    expect scenarios.read_file("o/problems.txt") == """
      Disagreements (marked !)
        map.txt line 4, column 21
          "2" in in/west line 4, column 21
          "8" in in/east line 4, column 15

      Holes (marked ?)
        map.txt within line 5, columns 22-27: 6 cells, at the edge

      Unused matches: none

      Pages that stay separate
        separate-1.txt: in/stray

      """
  })
}

test "--margins strips every page, and the index says what went" with scenarios {
  with_tool(() => {
    write_file("in/west", "Monday\n{west}")
    write_file("in/east", "in ink\n{east}")
    expect run_command("in -o o --margins 1,0,0,0").exit_code == 0
    expect scenarios.read_file("o/map.txt") == whole
    index = scenarios.read_file("o/index.txt") else ""
    expect index.contains("in/east  map.txt     1       7       5     21          2            1\n")
    expect index.ends_with("Stripped margins\ntop  in/west  Monday\ntop  in/east  in ink\n")
    expect run_command("in -o p --margins 1,0").exit_code == 2
  })
}

test "--min-evidence sets how much a join needs" with scenarios {
  with_tool(() => {
    expect run_command("in -o a --min-evidence 9").stdout.starts_with("2 pages in 1 piece")
    expect run_command("in -o b --min-evidence 10").stdout.starts_with("2 pages in 2 pieces")
    expect run_command("in -o c --min-evidence 3").exit_code == 2
  })
}

test "input that can't be used is refused, and nothing is written" with scenarios {
  with_tool(() => {
    write_file("bell", "ok\n\u{7}")
    write_file("latin", [0xe9])
    write_file("empty/.keep", "")
    for (sources, message) in [
      ("in missing", "missing: no such file or folder"),
      ("in bell", "bell: line 2 has a control character"),
      ("in latin", "latin: it isn't UTF-8 text"),
      ("empty", "there are no pages to join"),
    ] {
      expect run_command("{sources} -o o")
        == CommandResult { exit_code: 2, stderr: "mapjoin: {message}\n" }
    }

    expect scenarios.read_file("o/map.txt") is none
  })
}

test "nothing that exists is overwritten" with scenarios {
  with_tool(() => {
    expect run_command("in -o {each("in", "in/west")}").exit_code == 3
    expect scenarios.read_file("in/west") == west and scenarios.read_file("in/map.txt") is none
  })
}

test "whatever fails, the results are whole or missing" with scenarios {
  with_tool(() => check_all_or_nothing("in -o o"))
}

test "two runs into one folder don't mix their results" with scenarios {
  with_tool(() => check_concurrent("in -o o", "in/west -o o", busy: ["it's busy"]))
}
