// Which pages are joined, and what the results say of them.
import server/scenarios { CommandResult, run_command, write_file }
import ../main { east, expect_map, join_pages, result_file, whole, with_tool, write_pages }
import ../margin_styles { framed, with_lines }
import ../printout { Page }
import ../survey { block, cut, cut_all, file_text, page_of, without_line }

test "two pages become a map and an index" with scenarios {
  with_tool(() => {
    write_file("in/.hidden", "\u{0}")
    write_file("in/old/page", "\u{0}")
    expect run_command("{each("in", "in/", "in/west in/east")} --out o") == CommandResult {
      stdout: "2 pages in 1 piece: 0 disagreements, 0 holes, 0 unused matches\n",
    }

    expect scenarios.read_file("o/map.txt") == whole
    expect scenarios.read_file("o/index.txt") == """
      Pages
      page     file     line  column  height  width  from line  from column
      in/west  map.txt     1       1       5     21          1            1
      in/east  map.txt     1       7       5     21          1            1

      Joins
      from     to       down  right  evidence
      in/west  in/east     0      6         9

      Stripped margins: none

      """
  })
}

test "a disagreement, a hole and a stray page are marked and listed" with scenarios {
  with_tool(() => {
    write_file("in/east", east.replace("206", "806").lines()[..4].join("\n"))
    write_file("in/stray", "\n---------\n")
    expect run_command("in -o o") == CommandResult {
      exit_code: 1,
      stdout: "3 pages in 2 pieces: 1 disagreement, 1 hole, 0 unused matches\n",
    }

    expect scenarios.read_file("o/map.txt")
      == whole.replace("206", "!06").replace("+----------+", "+-----??????")
    expect scenarios.read_file("o/separate-1.txt") == "---------\n"
    expect scenarios.read_file("o/problems.txt") == """
      Disagreements (marked !)
        map.txt line 4, column 21
          "2" in in/west line 4, column 21
          "8" in in/east line 4, column 15

      Holes (marked ?)
        map.txt within line 5, columns 22-27: 6 cells, at the edge

      Unused matches: none

      Pages that stay separate
        separate-1.txt: in/stray

      """
  })
}

const with_a_query: Page = page_of("map", [
  "+--------+--------+---------+---------+---------+--------+------------+---------+----------+-------------+",
  "|  220?  |  219   |         |   214   |   199   |  198   |    187     |   181   |   179    |     175     |",
  "+--------+--------+   216   +---------+         |        |            +---------+----------+-------------+",
  "|        |        |         |         +--------++--------+------------+   180   |   178    |             |",
  "|  218   |  217   +---------+   213   |        |   195   |    186     |         |          |     174     |",
  "|        |        |   215   |         |  197   |         +------------+--------++----------+             |",
  "+--------+---+----+-------+-+---------+        +---------+            |        |           +-------------+",
  "|    212     |    209     |    205    +--------+   194   |    185     |  177   |    176    |     173     |",
  "+------------+            +-----------+  196   |         |            |        |           |             |",
  "|    211     +------------+           +--------+---------+------------+--------+----+------+----+--------+",
  "+------------+            |    204    |  193   |   191   |    184     |     172     |    168    |  167   |",
  "|    210     |    208     |           +--------+         |            +-------------+----------++--------+",
  "|            |            +-----------+  192   +---------+------------+     171     |          |         |",
  "+------------++-----------+           |        |   190   |    183     |             |   166    |   165   |",
  "|     207     |    206    |    203    +--------++--------+------------+-------------+          |         |",
  "|             |           |           |         |        |            |     170     +--------+-+---------+",
  "+------------++-----------++----------+   189 ░░░░░░░░░░░░░░  182     +-------------+  164   |    163    |",
  "|    202     |     201     |   200    |       ░░░░░░░░░░░░░░          |     169     |        |           |",
  "+--------+---+-----+-------++--------++-------░░░░░░░░░░░░░░---+------+-+-----------+--+-----+--+--------+",
  "|  162   |   160   |        |        |        ░░░░░░░░░░░░░░   |  130   |     129      |  128   |  127   |",
  "|        |         |  157   |  156   |      15░░░░░░░░░░░░░░---++-------++-------------++-------+--------+",
  "+--------+---------+        |        |        ░░░░░░░░░░░░░░6   |  124   |     116      |      115       |",
  "|        |   159   +--------+--------+----------------+---------+--------+              |                |",
  "|  161   +---------+  155   |  154   |      152       |         |        +--------------+-+--------------+",
  "|        |   158   |        |        |                |   125   |  123   |      114       |     111      |",
  "+--------++--------+--------+-----+--+------+---------+         |        +----------------+--------------+",
  "|   151   |  150   |     143      |   141   |   139   +--------++--------+      113       |     110      |",
  "|         |        |              +---------+         |  122   |   121   +----------------+--------------+",
  "+---------+--------+--------------+         +---------+        |         |      112       |     109      |",
  "|   149   |  147   |     142      |   140   |   138   +--------++--------+                |              |",
  "|         +--------+              |         |         |   120   |  118   +---------------++--------------+",
  "+---------+  146   +--------+-----+---+-----+---------+---------+--------+      108      |      106      |",
  "|   148   |        |        |   135   |      133      |         |        |               +---------------+",
  "+--------++--------+  137   +---------+---------------+   119   |  117   +---------------+      105      |",
  "|        |         |        |         |               |         |        |      107      |               |",
  "|  145   |   144   +--------+   134   |      132      +---------+-----+--+-----+---------+--+------------+",
  "|        |         |  136   |         |               |      104      |  103   |    102     |    101     |",
  "+--------+---------+--------+---------+---------------+---------------+--------+------------+------------+",
])

test "a map keeps its own question mark, and its hole gets another mark" with scenarios {
  with_tool(() => {
    var pages = cut_all(with_a_query, [0, 30, 60], [0, 11, 22], 46, 16)
    _ = pages.remove(4)
    write_pages(pages.map(page => framed(page)))
    expect join_pages() == CommandResult {
      exit_code: 1,
      stdout: "8 pages in 1 piece: 0 disagreements, 1 hole, 0 unused matches\n",
    }

    expect_map(with_a_query)
    expect result_file("problems.txt").contains(
      "Holes (marked ░)\n  map.txt within lines 17-22, columns 47-60: 84 cells, enclosed\n"
    )
  })
}

test "a loop that doesn't close is listed, and the exit code says so" with scenarios {
  with_tool(() => {
    // The last page has lost a line, between the parts that it shares with its two neighbors.
    map = survey.parcel_map(1, 96, 32)
    torn = without_line(cut(map, 40, 0, 56, 32), 16)
    write_pages([cut(map, 0, 0, 56, 16), cut(map, 0, 10, 36, 12), cut(map, 0, 17, 56, 15), torn])
    expect join_pages().exit_code == 1
    expect result_file("problems.txt").contains(
      "the loop pages/b -> pages/a -> pages/d -> pages/c -> pages/b is off by 1 line and 0 columns\n"
    )
  })
}

const around_a_torn_page: Page = page_of("map", [
  "+--------+------------+---------+--------+--------+--------+----------+--------------+---------+---------+",
  "|        |    231     |   229   |  227   |  226   |  194   |   193    |     188      |   185   |   184   |",
  "|  233   +------------+---------+--------+--------+--------+----------+--------------+         |         |",
  "|        |            |         |        |        |  192   |   191    |     187      +--------++---------+",
  "+--------+    230     |   228   |  225   |  224   |        |          |              |        |          |",
  "|  232   |            |         |        |        +--------+----------+--------------+  183   |   181    |",
  "+--------+-+----------++--------+----+---+--------+        |          |              |        |          |",
  "|   223    |    219    |     216     |            |  190   |   189    |     186      +--------+----------+",
  "|          +-----------+             |    210     |        |          |              |  182   |   180    |",
  "+----------+    218    +-------------+            +--------+--------+-+---------+----+--------+----------+",
  "|   222    |           |             +------------+  179   |  178   |    169    |             |          |",
  "|          +-----------+     215     |    209     |        |        +-----------+     165     |   164    |",
  "+----------+    217    |             |            +--------+--------+           |             |          |",
  "|          +---------+-+-------------+------------+  177   |  176   |    168    +------------++----------+",
  "|   221    |   214   |      212      |    208     |        |        |           |    163     |           |",
  "|          |         |               +------------+--------+--------+-----------+------------+    161    |",
  "+----------+---------+---------------+    207     |  175   |  174   |    167    |            |           |",
  "|   220    |   213   |      211      |            |        |        +-----------+    162     +-----------+",
  "+----------+---+-----+--+-----------++------------+--------+--------+    166    |            |    160    |",
  "|              |  204   |           |             |  173   |  172   +--------+--+----------+-+-----------+",
  "|     206      |        |    202    |     200 ??????????????--------+  159   |     157     |     155     |",
  "|              +--------+           |         ??????????????        |        |             +-------------+",
  "+--------------+  203   +-----------+---------??????????????  170   +--------+-------------+     154     |",
  "|     205      |        |    201    |     199 ??????????????        |  158   |     156     |             |",
  "+------------+-+--------++--------+-+-------------+--------+---+----+--------++--------+---+----+--------+",
  "|    198     |    197    |  196   |      195      |    153     |     152      |  151   |  150   |  149   |",
  "+------------+-+---------+----+---+------+--------+--+--------++-----------+--+-------++--------+--------+",
  "|     148      |              |          |    134    |  133   |    122     |   121    |   120   |  119   |",
  "+--------------+     142      |   141    |           |        +------------+---+------+--------++--------+",
  "|              |              |          +---------+-+--------+                |               |   114   |",
  "|     147      +--------+-----+----------+         |          |      118       |      116      +---------+",
  "|              |  140   |      138       |   132   |   131    |                |               |         |",
  "+--------------+--------+----------------+         |          +----------------+---------------+   113   |",
  "|     146      |  139   |      137       +---------+-+--------+      117       |      115      |         |",
  "+--------------+        |                |           |  128   +----------+-----+-------+-------++--------+",
  "|     145      +--------+-------+--------+    130    |        |   112    |     110     |  106   |  104   |",
  "|              |                |        |           +--------+----------+             |        |        |",
  "+--------------+      136       |  135   +-----------+  127   |          +-------------+--------+--------+",
  "|     144      |                |        |    129    |        |   111    |     109     |  105   |  103   |",
  "+--------------+----------+-----+---+----+---+-------+--------+          |             +--------+--------+",
  "|              |          |         |        |                +----------++------------+        |        |",
  "|     143      |   126    |   125   |  124   |      123       |    108    |    107     |  102   |  101   |",
  "|              |          |         |        |                |           |            |        |        |",
  "+--------------+----------+---------+--------+----------------+-----------+------------+--------+--------+",
])

const torn_middle: Page = page_of("e", [
  "       |            +--------+--------+       ",
  "-------+------------+  177   |  176   |    168",
  "2      |    208     |        |        |       ",
  "       +------------+--------+--------+-------",
  "-------+    207     |  175   |  174   |    167",
  "1      |            |        |        +-------",
  "------++------------+--------+--------+    166",
  "      |             |  173   |  172   +-------",
  "02    |     200     +--------+--------+  159  ",
  "      |             |        |        |       ",
  "01    |     199     |        |        |  158  ",
  "----+-+-------------+--------+---+----+-------",
  "6   |      195      |    153     |     152    ",
  "+---+------+--------+--+--------++-----------+",
  "|          |    134    |  133   |    122     |",
  "|   141    |           |        +------------+",
  "|          +---------+-+--------+             ",
  "+----------+         |          |      118    ",
  " 138       |   132   |   131    |             ",
])

test "only the page that lost a line stays separate, and its loops are named" with scenarios {
  with_tool(() => {
    var pages = cut_all(around_a_torn_page, [0, 30, 60], [0, 12, 24], 46, 20)
    pages[4] = torn_middle
    write_pages(pages)
    expect join_pages() == CommandResult {
      exit_code: 1,
      stdout: "9 pages in 2 pieces: 0 disagreements, 1 hole, 6 unused matches\n",
    }

    expect_map(around_a_torn_page)
    expect result_file("separate-1.txt") == file_text(torn_middle)
    expect result_file("problems.txt").ends_with("""
      Unused matches
        pages/e and pages/a: the loop pages/a -> pages/d -> pages/g -> pages/e -> pages/a is off by 1 line and 0 columns
        pages/e and pages/g: it conflicts with the pages around them
        pages/e and pages/b: the loop pages/b -> pages/d -> pages/g -> pages/e -> pages/b is off by 1 line and 0 columns
        pages/e and pages/i: it conflicts with the pages around them
        pages/e and pages/h: it conflicts with the pages around them
        pages/e and pages/c: the loop pages/c -> pages/f -> pages/i -> pages/e -> pages/c is off by 1 line and 0 columns

      Pages that stay separate
        separate-1.txt: pages/e

      """)
  })
}

test "two matches for one spot are both listed as equally strong" with scenarios {
  with_tool(() => {
    write_pages([
      page_of("a", ["  100  |  101  102  ", "-------+------------"]),
      page_of("b", [
        "  101  102  |  103  |  104  |  105  |  106  |",
        "------------+-------+-------+-------+-------+",
      ]),
      page_of("c", [
        "  101  102   ~~~~~~~~~~~~~~~~~~~~~~~~~~~~~~~~",
        "------------ ~~~~~~~~~~~~~~~~~~~~~~~~~~~~~~~~",
      ]),
    ])

    expect join_pages("--margins 0") == CommandResult {
      exit_code: 1,
      stdout: "3 pages in 3 pieces: 0 disagreements, 0 holes, 2 unused matches\n",
    }

    expect result_file("problems.txt").contains("""
      Unused matches
        pages/a and pages/c: an equally strong match contradicts it
        pages/a and pages/b: an equally strong match contradicts it

      """)
  })
}

test "--min-evidence sets how much a join needs" with scenarios {
  with_tool(() => {
    expect run_command("in -o a --min-evidence 9").stdout.starts_with("2 pages in 1 piece")
    expect run_command("in -o b --min-evidence 10").stdout.starts_with("2 pages in 2 pieces")
    expect run_command("in -o c --min-evidence 3").exit_code == 2
  })
}

test "two blocks that are each numbered from 101 stay side by side" with scenarios {
  with_tool(() => {
    map = survey.side_by_side([block(8, 11), block(7, 11)])
    write_pages(cut_all(map, [0, 40, 80, 120], [0, 14], 60, 20))
    write_file("decisions", each("", "join pages/b 1 41 pages/c 1 1"))
    expect join_pages("--decisions decisions") == CommandResult {
      exit_code: 1,
      stdout: "8 pages in 1 piece: 0 disagreements, 0 holes, 4 unused matches\n",
    }

    expect_map(map)
  })
}

test "a header doesn't join two blank pages, but I can" with scenarios {
  with_tool(() => {
    header: List<Text> = ["DRAINAGE BOARD  scale 1:2500  survey 1987  plan 4471"]
    pages = cut_all(block(10, 11), [0, 40], [0, 14], 61, 20)
        .map(page => with_lines(framed(page), ["LAND REGISTRY"], []))
      + List.filled(2, with_lines(survey.land(61, 20), header, []))
    write_pages(pages)
    expect join_pages(each("", "--min-evidence 20")) == CommandResult {
      exit_code: 1,
      stdout: "6 pages in 3 pieces: 0 disagreements, 0 holes, 0 unused matches\n",
    }

    expect_map(block(10, 11))
    expect scenarios.read_file("joined/suggestions.txt") is none

    write_file("decisions", "join pages/e 1 1 pages/f 1 1")
    expect join_pages("--replace --decisions decisions").stdout.starts_with("6 pages in 2 pieces")
  })
}
