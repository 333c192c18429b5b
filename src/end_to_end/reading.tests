// How files are read into pages.
import server/scenarios { CommandResult, run_command, write_file }
import ../main { expect_map, join_pages, result_file, with_tool }
import ../margin_styles { framed }
import ../printout { Page }
import ../survey { cut, file_text, page_of }
import ./samples { dashes, headed, joined_whole, parcels, quarters }

fn titled_quarters(map: Page) -> List<Text> {
  quarters(map).map(page => "LAND REGISTRY\n" + file_text(page))
}

test "input that can't be used is refused, and nothing is written" with scenarios {
  with_tool(() => {
    write_file("bell", "ok\n\u{7}")
    write_file("latin", [0xe9])
    write_file("empty/.keep", "")
    for (sources, message) in [
      ("in missing", "missing: no such file or folder"),
      ("in bell", "bell: line 2 has a control character"),
      ("in latin", "latin: it isn't UTF-8 text"),
      ("empty", "there are no pages to join"),
    ] {
      expect run_command("{sources} -o o")
        == CommandResult { exit_code: 2, stderr: "mapjoin: {message}\n" }
    }

    expect scenarios.read_file("o/map.txt") is none
  })
}

test "a printer's escape code is refused, and nothing is written" with scenarios {
  with_tool(() => {
    write_file("pages/a", "| 101 | 102 |\n+-----+-----+\n")
    write_file("pages/b", "| 102 | 103 |\n+-----+\u{1b}[1m-----+\n")
    expect join_pages() == CommandResult {
      exit_code: 2,
      stderr: "mapjoin: pages/b: line 2 has a control character\n",
    }

    expect scenarios.read_file("joined/index.txt") is none
  })
}

const box_drawing: Page = page_of("map", [
  "┼──────────┼────────────┼────────────┼─────────┼────────┼────────┼─────────┼",
  "│   149    │    147     │    135     │         │  131   │        │   121   │",
  "┼──────────┼            │            │   133   ┼────────┼  123   ┼─────────┼",
  "│   148    ┼────────────┼────────────┼         │        │        │         │",
  "│          │    146     │    134     ┼─────────┼  130   ┼────────┼   120   │",
  "┼────────┼─┼────────────┼            │   132   │        │  122   │         │",
  "│  145   │     143      ┼─────────┼──┼───────┼─┼────────┼────────┼─────────┼",
  "┼────────┼              │   129   │   127    │   125    │  119   │   117   │",
  "│  144   ┼──────────────┼         ┼──────────┼          │        ┼─────────┼",
  "│        │     142      ┼─────────┼   126    ┼──────────┼────────┼   116   │",
  "┼────────┼─┼────────────┼   128   │          │   124    │  118   │         │",
  "│          │            ┼─────────┼────┼─────┼───┼──────┼───┼────┼─────────┼",
  "│   141    │    140     │              │   112   │   111    │     104      │",
  "│          │            │     115      ┼────────┼┼──────────┼──────────────┼",
  "┼──────────┼─┼──────────┼              │  110   │    109    │     103      │",
  "│    139     │   137    ┼──────────────┼────────┼──┼────────┼              │",
  "│            │          │     114      │    108    │        ┼──────────────┼",
  "┼────────────┼──────────┼──────────────┼           │  106   │     102      │",
  "│            │          │              ┼───────────┼        ┼──────────────┼",
  "│    138     │   136    │     113      │    107    ┼────────┼     101      │",
  "│            │          │              │           │  105   │              │",
  "┼────────────┼──────────┼──────────────┼───────────┼────────┼──────────────┼",
])

const top_right_with_tabs: List<Text> = [
  "───────┼─────────┼────────┼────────┼─────────┼",
  "35     │\t │  131   │\t   │   121   │",
  "       │   133\t ┼────────┼  123   ┼─────────┼",
  "───────┼\t │\t  │\t   │\t     │",
  "34     ┼─────────┼  130   ┼────────┼   120   │",
  "       │   132\t │\t  │  122   │\t     │",
  "────┼──┼───────┼─┼────────┼────────┼─────────┼",
  "9   │\t127    │   125\t  │  119   │   117   │",
  "    ┼──────────┼\t  │\t   ┼─────────┼",
  "────┼\t126    ┼──────────┼────────┼   116   │",
  "8   │\t       │   124\t  │  118   │\t     │",
  "────┼────┼─────┼───┼──────┼───┼────┼─────────┼",
  "\t │   112   │   111    │     104      │",
  "115\t ┼────────┼┼──────────┼──────────────┼",
]

test "box drawing, a byte-order mark, CR LF and tabs shift no column" with scenarios {
  with_tool(() => {
    [bottom_right, top_left, bottom_left, _] =
      titled_quarters(box_drawing) else panic("there are four")
    write_file("pages/a", "\u{feff}{bottom_right}")
    write_file("pages/b", top_left.replace("\n", "\r\n"))
    write_file("pages/c", "LAND REGISTRY\n{top_right_with_tabs.join("\n")}\n")
    write_file("pages/d", bottom_left)
    expect join_pages() == joined_whole
    expect_map(box_drawing)
  })
}

test "a form feed before each page makes no page, and hides no margin" with scenarios {
  with_tool(() => {
    for i, page in quarters(parcels) {
      write_file("pages/{i}", "\u{c}" + file_text(headed(framed(page, dashes))))
    }

    expect join_pages() == joined_whole
    expect_map(parcels)
  })
}

test "a spool's pages are numbered without gaps, and a file without ink is one page"
    with scenarios {
  with_tool(() => {
    [a, b, c, d] = titled_quarters(parcels) else panic("there are four")
    write_file("pages/spool", "\u{c}{a}\u{c}\u{c}{b}\u{c}  \n\u{c}{c}\u{c}{d}\u{c}\u{c}")
    write_file("pages/void", "\u{c}\n\u{c}\u{c}")
    expect join_pages() == CommandResult {
      exit_code: 1,
      stdout: "5 pages in 2 pieces: 0 disagreements, 0 holes, 0 unused matches\n",
    }

    expect_map(parcels)
    expect result_file("index.txt").lines()[2..7].map(line => "{line.cut(' ').0}")
      == ["pages/spool#2", "pages/spool#4", "pages/spool#3", "pages/spool#1", "pages/void"]
  })
}

test "empty lines at the end of a file cover no ground" with scenarios {
  with_tool(() => {
    endings = ["\n\n", "\n", "", ""]
    for i, text in titled_quarters(parcels) { write_file("pages/{i}", text + endings[i]) }
    expect join_pages() == joined_whole
    expect_map(parcels)
  })
}

test "the empty line after a form feed covers no ground, but is counted" with scenarios {
  with_tool(() => {
    [_, upper, lower, _] = quarters(parcels) else panic("there are four")
    write_file("spool", "{file_text(upper)}\u{c}\n{file_text(lower)}")
    expect run_command("spool --out joined") == CommandResult {
      stdout: "2 pages in 1 piece: 0 disagreements, 0 holes, 0 unused matches\n",
    }

    expect_map(cut(parcels, 0, 0, 46, 22))
    expect result_file("index.txt")
      .contains("spool#2  map.txt     9       1      14     46          2")
  })
}

test "a line of blanks at the end of a file is empty land" with scenarios {
  with_tool(() => {
    [_, upper, lower, _] = quarters(parcels) else panic("there are four")
    write_file("pages/upper", file_text(upper) + each(" ".repeat(46), " ", "\t") + "\n")
    write_file("pages/lower", file_text(lower))
    expect join_pages().exit_code == 1
    expect result_file("map.txt").lines()[14] == " ! !!!  !   !!!   !  !!!  ! !!!  !       !    "
  })
}
