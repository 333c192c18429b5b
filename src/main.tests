// Runs the real main on a simulated machine, for the tests in end_to_end/.
import server/scenarios { CommandResult, run_command, write_file }
import ./printout { Page }
import ./survey { file_text }

pub const west = """
  +-------+---------+--
  |  101  |   102   |
  +----+--+------+--+--
  | 17 |    205  |    2
  +----+---------+-----
  """

pub const east = """
  --+---------+-------+
    |   102   |  103  |
  --+------+--+-------+
      205  |    206   |
  ---------+----------+
  """

pub const whole = """
  +-------+---------+-------+
  |  101  |   102   |  103  |
  +----+--+------+--+-------+
  | 17 |    205  |    206   |
  +----+---------+----------+

  """

// The machine begins with the pages in/west and in/east, which make the map `whole`.
pub fn with_tool(scene: fn()) {
  scenarios.run(main, autostart: false, files: [("in/west", west), ("in/east", east)], scene)
}

// Writes the pages to pages/a, pages/b and so on.
pub fn write_pages(pages: [Page]) {
  for i, page in pages { write_file("pages/{"abcdefghi"[i..i + 1]}", file_text(page)) }
}

pub fn join_pages(options: Str = "") -> CommandResult {
  run_command("pages --out joined {options}".trim())
}

pub fn result_file(name: Str) -> Text { scenarios.read_file("joined/{name}") else "" }

pub fn expect_map(map: Page) { expect result_file("map.txt") == file_text(map) }
