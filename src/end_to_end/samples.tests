// Maps, pages and answers that several of the end-to-end tests use.
import server/scenarios { CommandResult }
import ../margin_styles { Frame, ruler, with_lines }
import ../printout { Page }
import ../survey { cut, page_of }

pub const parcels: Page = page_of("parcels", [
  "248    +------+-----+ 241 |   196   | 188  | 186  | 184 | 183 +-------+ 166 ",
  "-------+ 244  | 243 +-----+---------+------+------+-----+-----+  171  +-----",
  "247    |      |     | 240 |   195   | 187  | 185  | 182 | 181 +-------+ 163 ",
  "---+---+-+----+---+-+-----+---------+-----++----+-+---+-+-----+  170  +-----",
  "38 | 235 |  229   |  227  |   194   | 180 | 179 | 176 |  175  +-------+ 162 ",
  "   |     +--------+-------+---------+-----+-----+     |       |  169  +-----",
  "---+-----+  228   |  226  |   193   | 178 | 177 +-----+-------+-------+ 159 ",
  "36 | 234 +--------++------+         |     |     | 174 |  173  |  168  |     ",
  "---+-----+   225   | 223  +------+--+-----+-----+-----+-+-----++------+-----",
  "  231    +---------+------+ 157  |  153   | 151 |  149  | 141  | 139  | 138 ",
  "---------+   224   | 222  +------+--------+-----+-------+------+-----++-----",
  "  230    +-------+-+------+ 156  |  152   | 150 |  148  | 140  | 137 |  136 ",
  "         |  221  |  220   |      +-------++-----++------+      |     |      ",
  "-+------++-------++-------+------+  147  |  145  | 143  +------++----+-+----",
  " | 217  |   213   |  211  | 155  |       |       |      |  135  | 134  | 133",
  "-+------+---------+-------+------+-------+-------+------+-----+-+---+--+----",
  " | 216  |   212   |  210  | 154  |  146  |  144  | 142  | 132 | 131 |  130  ",
  "-+------+-----+---+-+-----+-----++------++------++----+-+---+-+---+-+---+---",
  " | 214  | 209 | 208 | 207 | 125 |  124  |  119  | 118 | 113 | 112 | 107 | 10",
  "-+------+-----+--+--+-----+-----+-+-----+       |     |     |     |     |   ",
  "  205   |  204   |  203   |  123  | 122 +-----+-+-----+-----+-----+-----+---",
  "-----+--+----+---+--+-----+-----+-+-----+ 117 |  115  | 111 | 110 |   104   ",
])

// Cuts a map of 76 by 22 into its bottom right, top left, bottom left and top right pages.
pub fn quarters(map: Page) -> List<Page> {
  [(30, 8), (0, 0), (0, 8), (30, 0)][..].map(((x, y)) => cut(map, x, y, 46, 14))
}

pub const joined_whole = CommandResult {
  stdout: "4 pages in 1 piece: 0 disagreements, 0 holes, 0 unused matches\n",
}

pub const dashes = Frame { corner: "-", side: "I" }

pub const ruled = Frame { rule: ruler, side: "I" }

pub fn headed(page: Page) -> Page { with_lines(page, ["LAND REGISTRY  printed 1987-01-01"], []) }

// Only c and d overlap enough to be joined.
pub const thinly_overlapping: List<Page> = [
  page_of("a", [
    "LAND REGISTRY  printed 1987-04-06",
    "+----------------------------------------+",
    "|-----+------------+--------------------+|",
    "|     |            |                    ||",
    "|     |            |                    ||",
    "|     |    111     |        110         ||",
    "|     |            |                    ||",
    "|     |            |                    ||",
    "|-----+------------+-----+--------------+|",
    "|     |                  |              ||",
    "|     |                  |     103      ||",
    "|     |       108        |              ||",
    "|     |                  |              ||",
    "|     |                  +--------------+|",
    "|-----++-----------------+              ||",
    "+----------------------------------------+",
  ]),
  page_of("b", [
    "LAND REGISTRY  printed 1987-04-07",
    "+----------------------------------------+",
    "|     |       108        |              ||",
    "|     |                  |              ||",
    "|     |                  +--------------+|",
    "|-----++-----------------+              ||",
    "|      |                 |     102      ||",
    "|      |                 |              ||",
    "|      |       105       |              ||",
    "|      |                 +--------------+|",
    "|      |                 |              ||",
    "|------+-----------------+     101      ||",
    "|      |       104       |              ||",
    "|      |                 |              ||",
    "|------+-----------------+--------------+|",
    "+----------------------------------------+",
  ]),
  page_of("c", [
    "LAND REGISTRY  printed 1987-12-12",
    "+----------------------------------------+",
    "||         115          |     109     |  |",
    "||                      |             |  |",
    "|+----------------------+             |  |",
    "||                      +-------------++-|",
    "||                      |              | |",
    "||         114          |              | |",
    "||                      |     107      | |",
    "||                      |              | |",
    "|+----------------------+              | |",
    "||                      +--------------+-|",
    "||         113          |     106      | |",
    "||                      |              | |",
    "|+----------------------+--------------+-|",
    "+----------------------------------------+",
  ]),
  page_of("d", [
    "LAND REGISTRY  printed 1987-10-17",
    "+----------------------------------------+",
    "|+----------------------+-------------+--|",
    "||                      |             |  |",
    "||         117          |             |  |",
    "||                      |     112     |  |",
    "|+----------------------+             |  |",
    "||         116          |             |  |",
    "||                      +-------------+--|",
    "|+----------------------+             |  |",
    "||                      |             |  |",
    "||         115          |     109     |  |",
    "||                      |             |  |",
    "|+----------------------+             |  |",
    "||                      +-------------++-|",
    "+----------------------------------------+",
  ]),
]

pub const three_pieces = CommandResult {
  exit_code: 1,
  stdout: "4 pages in 3 pieces: 0 disagreements, 0 holes, 0 unused matches\n",
}
