// Where the results may be saved, and what --replace may take the place of.
import sim
import server/scenarios {
  CommandResult, check_all_or_nothing, check_concurrent, run_command, write_file,
}
import ../main { east, join_pages, result_file, west, whole, with_tool, write_pages }
import ../survey { page_of }
import ./samples { joined_whole, thinly_overlapping, three_pieces }

// Returns the name and the bytes of every file below a folder.
fn contents_of(folder: Str) -> Map<Text, List<u8>> {
  scenarios.main_host().edit_disk(disk => {
    var found = Map<Text, List<u8>>()
    for path, bytes in disk.files {
      if path.strip_prefix("{folder}/") is some(name) { found[name] = bytes }
    }

    found
  })
}

fn not_saved(why: Str) -> CommandResult {
  CommandResult { exit_code: 3, stderr: "mapjoin: can't save the results: {why}\n" }
}

// Replacing earlier results

const first_join = "join pages/a 12 15 pages/b 3 15\n"

test "--replace goes from three pieces to one map and back, in one folder" with scenarios {
  with_tool(() => {
    write_pages(thinly_overlapping)
    write_file("decisions", "{first_join}join pages/b 6 7 pages/c 6 39\n")
    write_file("mistyped", "{first_join}alone pages/z\n")
    expect join_pages("--replace") == three_pieces
    first = contents_of("joined")
    expect first.size == 6

    expect join_pages("--decisions decisions") == not_saved(
      "joined: it already exists, and has earlier results. To replace them, add --replace"
    )

    mistyped = join_pages("--replace --decisions mistyped")
    expect mistyped.exit_code == 2 and mistyped.stdout == "" and mistyped.stderr.contains("line 2")
    for bad in ["missing", "--margins 1,0", "--replace=yes"] {
      expect join_pages("--replace {bad}").exit_code == 2
    }

    expect contents_of("joined") == first
    expect run_command("joined/separate-2.txt --out still-there")
      == CommandResult { stdout: "1 page in 1 piece: 0 disagreements, 0 holes, 0 unused matches\n" }

    expect join_pages("--replace --decisions decisions") == joined_whole
    expect contents_of("joined").keys().sorted() == ["index.txt", "map.txt", "problems.txt"]
    expect result_file("map.txt").lines().map(line => line.size) == List.filled(22, 72)
    expect run_command("joined/separate-1.txt --out gone") == CommandResult {
      exit_code: 2,
      stderr: "mapjoin: joined/separate-1.txt: no such file or folder\n",
    }

    expect join_pages("--replace") == three_pieces
    expect contents_of("joined") == first
    expect run_command("pages --out missing/joined --replace")
      == not_saved("missing/joined: no such file or folder")
  })
}

test "a refused --replace leaves the results for the next one to replace" with scenarios {
  with_tool(() => {
    halves = [
      page_of("west", [
        "+---------+----------------",
        "|  101    |         102    ",
        "|         |                ",
        "+---------+----------------",
      ]),
      page_of("east", [
        "----------------+---------+",
        "    102         |   103   |",
        "                |         |",
        "----------------+---------+",
      ]),
    ]

    write_pages(halves)
    expect join_pages("--margins 0") == CommandResult {
      exit_code: 1,
      stdout: "2 pages in 2 pieces: 0 disagreements, 0 holes, 0 unused matches\n",
    }

    expect result_file("suggestions.txt")
      == "# evidence 4: map.txt and separate-1.txt\njoin pages/a 2 21 pages/b 2 5\n"

    before = contents_of("joined")
    expect join_pages("--margins 0 --replace --decisions joined/suggestions.txt")
      == not_saved("joined/suggestions.txt is an input, so copy it out of the folder first")
    expect contents_of("joined") == before

    expect join_pages("--margins 0 --replace --min-evidence 4") == CommandResult {
      stdout: "2 pages in 1 piece: 0 disagreements, 0 holes, 0 unused matches\n",
    }

    expect result_file("map.txt").lines().map(line => line.size) == List.filled(4, 43)
    expect contents_of("joined").keys().sorted() == ["index.txt", "map.txt", "problems.txt"]
  })
}

const jobs: List<Text> = ["in", "odd", "pages", "pages --decisions one", "pages --min-evidence 99"]

test "after any earlier run, --replace gives what a new folder gets" with scenarios {
  with_tool(() => {
    write_pages(thinly_overlapping)
    write_file("one", first_join)
    write_file("odd/a\n\nb", west)
    write_file("odd/the \"old\"  mill", east.replace("102", "902"))
    write_file("odd/void", "")
    _ = run_command("{jobs[each(0..5)]} -o joined")
    job = jobs[each(0..5)]
    expect run_command("{job} -o joined --replace") == run_command("{job} -o new")
    expect contents_of("joined") == contents_of("new") and contents_of("new").has("map.txt")
  })
}

test "--replace doesn't need the results that I've taken away" with scenarios {
  with_tool(() => {
    write_pages(thinly_overlapping)
    expect join_pages() == three_pieces
    first = contents_of("joined")
    scenarios.remove_file("joined/{each("map.txt", "separate-1.txt", "problems.txt")}")
    expect join_pages("--replace") == three_pieces
    expect contents_of("joined") == first
  })
}

test "--replace works on a subfolder of the pages' folder" with scenarios {
  with_tool(() => {
    for _ in 0..2 {
      expect run_command("in -o in/joined --replace").exit_code == 0
    }

    expect scenarios.read_file("in/joined/map.txt") == whole
  })
}

// Sparing the user's files

test "nothing that exists is overwritten" with scenarios {
  with_tool(() => {
    expect run_command("in -o {each("in", "in/west")}").exit_code == 3
    expect scenarios.read_file("in/west") == west and scenarios.read_file("in/map.txt") is none
  })
}

test "--replace leaves a folder alone if it has a file of mine too" with scenarios {
  with_tool(() => {
    expect run_command("in -o joined").exit_code == 0
    mine = each("notes", ".hidden", "separate-1.txt", "suggestions.txt", "old/map.txt")
    write_file("joined/{mine}", "mine")
    before = contents_of("joined")
    expect run_command("in/west -o joined --replace") == not_saved(
      "joined/{mine.cut('/').0} isn't an earlier result, so move it out of the folder first"
    )

    expect contents_of("joined") == before
  })
}

test "--replace leaves my own folder alone, even if its files are named like results"
    with scenarios {
  with_tool(() => {
    for name in ["map.txt", "index.txt", "problems.txt"] { write_file("mine/{name}", west) }
    before = (contents_of("in"), contents_of("mine"))
    (out, name) = each(("mine", "mine"), ("in", "in"), ("in/west", "west"))
    expect run_command("in -o {out}") == not_saved("{name}: it already exists")
    expect run_command("in -o {out} --replace") == not_saved(
      "{name}: it already exists, and isn't a folder with the index.txt of an earlier run"
    )

    expect (contents_of("in"), contents_of("mine")) == before
  })
}

test "--replace doesn't take away the run's own pages or decisions" with scenarios {
  with_tool(() => {
    write_pages(thinly_overlapping)
    expect join_pages() == three_pieces
    before = contents_of("joined")
    for (start, input) in [
      ("pages --decisions", "joined/suggestions.txt"),
      ("pages", "pages/../joined/separate-1.txt"),
      ("--margins 0", "joined"),
    ] {
      expect run_command("{start} {input} -o joined --replace")
        == not_saved("{input} is an input, so copy it out of the folder first")
    }

    expect contents_of("joined") == before
  })
}

// Returns true once a run has begun its last file, beside the folder that it's replacing.
fn is_nearly_saved() -> Bool {
  contents_of(".partial-tree-of-o").any((path, _) => path.ends_with("/problems.txt"))
    or scenarios.read_file("o/separate-1.txt") is none
}

test "a file that I save in the folder while the new results are being made is kept"
    with scenarios {
  with_tool(() => {
    expect run_command("in -o o --min-evidence 10").exit_code == 1
    var before = contents_of("o")
    operation = each(1..=70)
    (ran, wrote) = sim.pause_at_file_operation(
      operation,
      1m,
      () => run_command("in -o o --replace"),
      _ => {
        if is_nearly_saved() { return false }
        write_file("o/notes", "mine")
        true
      },
    )

    if operation == 1 { expect wrote == true }
    if operation == 70 { expect wrote == false }  // So no operation was left out.
    if wrote == true {
      before["notes"] = copy "mine".bytes
      expect ran.exit_code == 3 and contents_of("o") == before
    } else {
      expect ran.exit_code == 0 and scenarios.read_file("o/map.txt") == whole
    }
  })
}

// Failures, and runs at the same time

test "whatever fails, the results are whole or missing" with scenarios {
  with_tool(() => check_all_or_nothing("in -o o"))
}

test "whatever fails, the folder has all the old results or all the new" with scenarios {
  with_tool(() => {
    expect run_command("in -o o --min-evidence 10").exit_code == 1
    check_all_or_nothing("in -o o --replace")
  })
}

test "two runs into one folder don't mix their results" with scenarios {
  with_tool(() => check_concurrent("in -o o", "in/west -o o", busy: ["it's busy"]))
}

test "two runs that replace one folder don't mix their results" with scenarios {
  with_tool(() => {
    expect run_command("in -o o --min-evidence 10").exit_code == 1
    check_concurrent("in -o o --replace", "in/west -o o --replace", busy: ["it's busy"])
  })
}

test "two runs with --replace into a new folder don't mix their results" with scenarios {
  with_tool(() => {
    // The later one found no results to replace, so it gives way, and works the next time.
    gives_way: List<Text> = ["it's busy", "it already exists\n"]
    check_concurrent("in -o o --replace", "in/west -o o --replace", busy: gives_way)
  })
}
