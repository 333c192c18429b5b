import random
import ./decision_line
import ./decisions { Decisions }
import ./geometry { Point }
import ./detection/margin_search
import ./matching { Match }
import ./printout { Page }
import ./survey { body_lines, overprint, page_of, printed_map }

// There are few kinds of line, so that generated pages often repeat and overlap each other.
table Line | text: Str {
  empty    | ""
  spaces   | "      "
  header   | "LAND REGISTRY 1:2500"
  frame    | "+------+"
  boundary | "--+----+---"
  west     | "| 101 | 102 | 103 |"
  east     | "| 102 | 103 | 104 |"
  mark     | "?"
}

test "any pages give a report that has each page once" (drawn: List<List<Line>>) {
  var pages = List.filled_by(drawn.size, i => page_of("{i}", drawn[i].map(line => "{line.text}")))
  margin_search.strip_repeated(edit pages)
  joined = atlas.join(pages)
  names = joined.pieces.flat_map(piece => piece.sheets.map(sheet => sheet.page.name))
  expect names.sorted() == pages.map(page => page.name).sorted()
  expect Report.of(joined).files.size == joined.pieces.size + 2 + min(joined.suggestions.size, 1)
}

type Small = Int where 0 <= it <= 5
type Column = Int where 0 <= it < 52
type Row = Int where 0 <= it < 12
type Damage = smudge(Small, Column, Row) | lost_line(Small, Row) | reprint(Small) | missing(Small)
type Damages = List<Damage> where it.size <= 4

fn damaged(take pages: List<Page>, damages: [Damage]) -> List<Page> {
  for damage in damages {
    match damage {
      :smudge(page, x, y) => overprint(edit pages[page % pages.size], Point { x, y }, "####")
      :lost_line(page, y) => {
        edit printed = pages[page % pages.size]
        _ = printed.rows.remove(y)
        printed.body.bottom -= 1
      }
      :reprint(page) => pages.push(pages[page % pages.size])
      :missing(page) => _ = pages.remove(page % pages.size)
    }
  }

  pages
}

// Returns the texts of map.txt and the separate pieces, and the summary.
fn maps_of(take pages: List<Page>) -> (List<Text>, Text) {
  margin_search.strip_repeated(edit pages)
  joined = atlas.join(pages)
  made = Report.of(joined)
  (made.files[..joined.pieces.size].map(file => file.text), made.summary)
}

test "names and order change no map, from detecting the margins to drawing it" (
  seed: u16,
  damages: Damages,
) {
  framed = printed_map(seed, 3, 2).1.map(page => {
    page_of(page.name, ["LAND REGISTRY".pad_end(58)] + body_lines(page).map(line => "I{line}I"))
  })

  pages = damaged(framed, damages)
  var shuffled = pages, rng = random.new(seed)
  rng.shuffle(edit shuffled)
  for index, edit page in shuffled { page.name = "{index}" }
  expect maps_of(shuffled) == maps_of(pages)
}

// What a printer sends before and after a page.
type Feed = line_end | form_feed
type Feeds = List<Feed> where it.size <= 3

fn sent(feeds: [Feed]) -> Text {
  feeds.map(feed => if feed is :line_end { "\n" } else { "\u{c}" }).join("")
}

test "form feeds and empty lines before or after a page change no map" (
  seed: u16,
  damages: Damages,
  has_title: Bool,
  feeds: [(Feeds, Feeds); 12],
) {
  // Two stray pages are as large as each other, so that something has to settle their order.
  strays: List<Page> = [page_of("a", ["a"]), page_of("b", ["b"])]
  title: Text = if has_title { "LAND REGISTRY\n" } else { "" }
  var plain = List<Page>(), fed = List<Page>()
  for i, page in damaged(printed_map(seed, 3, 2).1, damages) + strays {
    text = title + body_lines(page).map(line => "{line}\n").join("")
    plain.append(printout.parse_file("{i}", text))
    fed.append(printout.parse_file("{i}", sent(feeds[i].0) + text + sent(feeds[i].1)))
  }

  expect maps_of(fed) == maps_of(plain)
}

type Wish = apart(Small, Small) | alone(Small) | touch(Small, Small)
type Wishes = List<Wish> where it.size <= 4

const odd_names: List<Text> = ["a", "the lake", "\"b", "c\" d", "#1", "a"]

fn Wish.decision(self) -> decision_line.Decision {
  match self {
    :apart(one, other) => :apart(odd_names[one], odd_names[other])
    :alone(page) => :alone(odd_names[page])
    :touch(one, other) => :join(
      decision_line.Spot { page: odd_names[one], at: Point { x: 0, y: 20 } },
      decision_line.Spot { page: odd_names[other], at: Point { x: 0, y: 0 } },
    )
  }
}

test "suggestions join nothing until they're accepted, and are never refused" (
  seed: u16,
  wishes: Wishes,
  min_evidence: u8,
) {
  var pages = printed_map(seed, 3, 2).1, decided = Decisions(6)
  for i, edit page in pages { page.name = odd_names[i] }
  for wish in wishes {
    decided.add(pages, wish.decision()) catch _ {}
  }

  joined = atlas.join(pages, 4 + Int(min_evidence), decided.written)
  file = Report.of(joined).files.first_where(each => each.name == "suggestions.txt") else return
  accepted = Decisions.parse(file.text, pages).written
  expect accepted == joined.suggestions.map(each => each.decision())
  for each in accepted { decided.add(pages, each) }

  for each in joined.suggestions {
    Match { first, second, .. } = each.pair
    expect joined.layout.places[first].piece != joined.layout.places[second].piece
    expect joined.pages[first].at(each.one.at) == joined.pages[second].at(each.other.at)
    expect joined.pages[first].at(each.one.at) != ' '
  }
}
