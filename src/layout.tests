import graph
import random
import ./survey { corner_of, cut, page_of, parcel_map }

// Blank pages never clash, so the matches alone decide where they go.
fn empty_pages(count: Int) -> List<Page> {
  List.filled_by(count, i => page_of("{i}", [" ".repeat(40)]))
}

fn beside(first: Int, second: Int, x: Int, evidence: Int) -> Match {
  Match { first, second, offset: Point { x, y: 0 }, evidence }
}

fn layout_of(pages: [Page], matches: [Match], decided: Str = "") -> Layout {
  Layout(pages, matches, Decisions.parse(decided, pages))
}

fn Layout.offset(self, first: Int, second: Int) -> Point? {
  if @places[first].piece != @places[second].piece { return none }
  @places[second].at.minus(@places[first].at)
}

test "a loop that closes keeps all its matches, and a page with none stays separate" {
  matches = [beside(0, 1, 10, 9), beside(1, 2, 10, 8), beside(0, 2, 20, 7)]
  layout = layout_of(empty_pages(4), matches)
  expect layout.joins == matches and layout.rejections.is_empty()
  expect layout.offset(0, 2) == Point { x: 20, y: 0 }
  expect layout.offset(0, 3) is none
}

test "a loop that doesn't close loses its weakest match, and is reported" {
  weakest = beside(0, 3, 31, 6)
  layout = layout_of(empty_pages(4), [
    weakest,
    beside(0, 1, 10, 9),
    beside(1, 2, 10, 8),
    beside(2, 3, 10, 7),
  ])
  expect layout.offset(0, 3) == Point { x: 30, y: 0 }
  expect layout.rejections
    == [Rejection { pair: weakest, reason: :open_loop([3, 2, 1, 0], Point { x: 1, y: 0 }) }]
}

// Pages 0 and 1 overlap, and page 2 is from another map.
fn pages_with_stranger() -> List<Page> {
  map = parcel_map(1, 70, 20)
  [
    cut(map, 0, 0, 40, 20),
    cut(map, 30, 0, 40, 20),
    Page { ..parcel_map(2, 40, 20), name: "stranger" },
  ]
}

test "a page isn't laid on top of one that shows something else" {
  layout = layout_of(pages_with_stranger(), [beside(0, 1, 30, 9), beside(0, 2, 40, 6)])
  expect layout.offset(0, 1) == Point { x: 30, y: 0 } and layout.offset(0, 2) is none
  expect layout.rejections == [Rejection { pair: beside(0, 2, 40, 6), reason: :clash }]
}

test "two pages that fit one spot equally well both stay separate" {
  layout = layout_of(pages_with_stranger(), [beside(0, 1, 30, 9), beside(0, 2, 40, 9)])
  expect layout.offset(0, 1) is none and layout.offset(0, 2) is none
  expect layout.rejections.map(rejection => rejection.reason) == [:tie, :tie]
}

test "a page that fits two spots equally well stays separate" {
  layout = layout_of(empty_pages(2), [beside(0, 1, 30, 9), beside(0, 1, -30, 9)])
  expect layout.offset(0, 1) is none and layout.rejections.size == 2
}

fn expect_only_the_torn_page_is_off(seed: Int) {
  map = parcel_map(seed, 176, 56)
  corners = List.filled_by(16, i => Point { x: i % 4 * 40, y: i / 4 * 12 })
  var pages = corners.map(at => cut(map, at.x, at.y, 56, 20))
  damaged = 5
  _ = pages[damaged].rows.remove(10)
  pages[damaged].body.bottom -= 1

  layout = layout_of(pages, matching.find(pages).matches)
  for page, corner in corners {
    if page != damaged { expect layout.offset(0, page) == corner }
  }

  expect layout.rejections.any(rejection => rejection.reason is :open_loop(_, _))
  expect layout.rejections.all(
    rejection => [rejection.pair.first, rejection.pair.second].has(damaged)
  )
}

test "a page that lost a line doesn't shift the other pages" (seed: u16) {
  expect_only_the_torn_page_is_off(seed)
}

test "a loop that doesn't close is reported, though a clash refused its strongest match" {
  expect_only_the_torn_page_is_off(3542)
}

type Small = Int where 0 <= it < 5

fn matches_of(drawn: [(Small, Small, Small, Small)]) -> List<Match> {
  drawn
    .map(((first, second, x, evidence)) => beside(first, second, x, evidence))
    .filter(pair => pair.first != pair.second)
}

test "each match is used or reported, and only joins put pages in one piece" (
  drawn: List<(Small, Small, Small, Small)>,
) {
  matches = matches_of(drawn)
  layout = layout_of(empty_pages(5), matches)
  for pair in matches {
    expect layout.joins.has(pair) != layout.rejections.any(rejection => rejection.pair == pair)
  }

  var joined = graph.UnionFind.new()
  for join in layout.joins { _ = joined.union(join.first, join.second) }
  for one in 0..5 {
    for other in 0..5 {
      expect (layout.offset(one, other) is not none) == (joined.find(one) == joined.find(other))
    }
  }
}

test "a join outranks every match, and one that agrees with it is used" {
  agreeing = beside(0, 1, 11, 6)
  layout = layout_of(empty_pages(3), [beside(0, 1, 10, 99), agreeing], "join 0 1 12 1 1 1")
  expect layout.offset(0, 1) == Point { x: 11, y: 0 } and layout.offset(0, 2) is none
  expect layout.joins == [agreeing] and layout.rejections.map(each => each.is_overruled) == [true]
}

test "a loop through joins that doesn't close loses its weakest match, or both if they tie" {
  evidence = each(7, 9)
  matches = [beside(0, 3, 30, 9), beside(2, 3, 11, evidence)]
  layout = layout_of(empty_pages(4), matches, "join 0 1 11 1 1 1\njoin 1 1 11 2 1 1")
  expect layout.offset(0, 2) == Point { x: 20, y: 0 }
  expect layout.joins == matches[..if evidence == 9 { 0 } else { 1 }]
  expect layout.rejections.any(rejection => rejection.reason is :open_loop(_, _))
  expect layout.rejections.all(rejection => rejection.is_overruled)
}

test "pages that are to be apart lose the weakest match between them" {
  weakest = beside(1, 2, 10, 7)
  layout =
    layout_of(empty_pages(4), [beside(0, 1, 10, 9), weakest, beside(2, 3, 10, 8)], "apart 3 0")
  expect layout.rejections == [Rejection { pair: weakest, reason: :apart, is_overruled: true }]
}

// Pages 0 to 5 lie in a row, and each match is between two pages and has its evidence.
fn used_in_row(links: [(Int, Int, Int)], decided: Str, seed: Int) -> List<(Int, Int)> {
  var matches =
    links.map(((first, second, evidence)) => beside(first, second, second - first, evidence))
  var rng = random.new(seed)
  rng.shuffle(edit matches)
  layout = layout_of(empty_pages(6), matches, decided)
  expect layout.rejections.all(rejection => rejection.is_overruled)
  layout.joins.map(join => (join.first, join.second)).sorted()
}

test "if equally strong matches compete, none of them is used" (seed: u16) {
  row = List.filled_by(5, i => (i, i + 1, 9))
  expect used_in_row(row, "apart 0 2", seed) == [(2, 3), (3, 4), (4, 5)]
  expect used_in_row(row, "apart 1 4", seed) == [(0, 1), (4, 5)]
  expect used_in_row(row, "apart 0 5\napart 1 3", seed) == [(0, 1), (3, 4), (4, 5)]
  expect used_in_row(row, "apart 0 5\napart 2 3", seed) == [(0, 1), (1, 2), (3, 4), (4, 5)]

  square = [(0, 1, 9), (0, 2, 9), (1, 3, 9), (2, 3, 9), (2, 4, 9)]
  expect used_in_row(square, "apart 0 3", seed) == [(2, 4)]

  // If the first match had been used, the last two would have competed.
  expect used_in_row([(0, 1, 9), (1, 2, 9), (1, 3, 7), (2, 3, 7)], "apart 0 2", seed).is_empty()
}

type Strength = Int where 6 <= it <= 8

// Takes the strongest first, and leaves out each that would link pages 0 and 1.
fn used_in_turn(links: [(Int, Int, Int)]) -> List<(Int, Int)> {
  var groups = List.filled_by(6, page => page)
  for (first, second, _) in links.sorted_by(link => -link.2) {
    merged = groups.map(group => if group == groups[second] { groups[first] } else { group })
    if merged[0] != merged[1] { groups = merged }
  }

  links.filter(link => groups[link.0] == groups[link.1]).map(link => (link.0, link.1))
}

test "a match is only used if it would be whichever way the ties were broken" (
  drawn: List<(Small, Small, Strength)>,
  seed: u16,
) {
  var links =
    drawn.map(link => (Int(link.0), link.1 + 1, Int(link.2))).filter(link => link.0 < link.1)
  used = used_in_row(links, "apart 0 1", seed)
  expect used == used_in_row(links, "apart 0 1", Int(seed) + 1)

  var rng = random.new(seed)
  for _ in 0..20 {
    rng.shuffle(edit links)
    expect used.all(join => used_in_turn(links).has(join))
  }
}

test "a page that's kept apart leaves its spot to a weaker match" {
  layout = layout_of(
    pages_with_stranger(),
    [beside(0, 1, 30, 6), beside(0, 2, 40, 9)],
    "apart 0,0 stranger",
  )
  expect layout.joins == [beside(0, 1, 30, 6)]
}

test "a match for a spot that a join has filled is overruled, however strong it is" {
  rival = beside(0, 2, 40, each(6, 9, 12))
  layout = layout_of(pages_with_stranger(), [beside(0, 1, 30, 9), rival], "join 0,0 1 31 30,0 1 1")
  expect layout.rejections == [Rejection { pair: rival, reason: :clash, is_overruled: true }]
}

test "decisions aren't blamed for a tie, a clash or a loop that they have no part in" {
  pages = pages_with_stranger() + empty_pages(2)
  matches = [
    beside(0, 1, 30, 9),
    each(beside(0, 2, 40, 9), beside(0, 2, 40, 6), beside(0, 1, 31, 6)),
  ]
  layout = layout_of(pages, matches, each("join 0 1 1 1 1 1", "apart 0 0,0", "join 0,0 21 1 0 1 1"))
  expect layout.rejections == layout_of(pages, matches).rejections
  expect layout.rejections.size > 0 and not layout.rejections.any(each => each.is_overruled)
}

type Wish = join(Small, Small, Small) | apart(Small, Small) | alone(Small)

fn Wish.line(self) -> Text {
  match self {
    :join(one, other, x) => "join {one} 1 {x + 1} {other} 1 1"
    :apart(one, other) => "apart {one} {other}"
    :alone(page) => "alone {page}"
  }
}

fn Layout.offsets(self) -> List<Point?> { List.filled_by(25, i => @offset(i / 5, i % 5)) }

test "every decision is kept, whatever the matches, and their order changes nothing" (
  drawn: List<(Small, Small, Small, Small)>,
  wishes: List<Wish>,
) {
  matches = matches_of(drawn)
  var accepted = List<Wish>(), lines = List<Text>()
  for wish in wishes {
    _ = Decisions.parse((lines + [wish.line()]).join("\n"), empty_pages(5)) catch _ { continue }
    accepted.push(wish)
    lines.push(wish.line())
  }

  layout = layout_of(empty_pages(5), matches, lines.join("\n"))
  for wish in accepted {
    expect match wish {
      :join(one, other, x) => layout.offset(one, other) == Point { x, y: 0 }
      :apart(one, other) => layout.offset(one, other) is none
      :alone(page) => layout.places.count(place => place.piece == layout.places[page].piece) == 1
    }
  }

  again = layout_of(empty_pages(5), matches, (lines.reversed() + lines).join("\n"))
  expect again.offsets() == layout.offsets() and again.rejections == layout.rejections
}

type Lots = Int where 4 <= it <= 10
type Blocks = List<Lots> where 2 <= it.size <= 3

test "blocks whose numbers start again lie as they were cut, if their strongest matches are true" (
  blocks: Blocks,
) {
  map = survey.side_by_side(blocks.map(width => survey.block(width, 11)))
  lefts = List.filled_by((map.body.right - 20).ceil_div(40), i => 40 * i)
  pages = survey.cut_all(map, lefts, [0, 14], 60, 20)
  corners = pages.map(page => corner_of(page))
  matches = matching.find(pages).matches
  wrong = matches.filter(pair => pair.offset != corners[pair.second].minus(corners[pair.first]))
  strong = matches.filter(pair => wrong.all(other => other.evidence < pair.evidence))
  if layout_of(pages, strong).places.chunks_by(place => place.piece).size > 1 { return }

  layout = layout_of(pages, matches)
  for page, corner in corners { expect layout.offset(0, page) == corner }
  expect layout.rejections.map(rejection => rejection.pair) == wrong
}

type Eighth = Int where 0 <= it < 8

// Each is between two pages, which it puts at any offset.
type Strays = List<(Eighth, Eighth, i8, i8)> where it.size <= 12

test "weak matches, however many, don't overrule stronger ones that fit without a disagreement" (
  seed: u16,
  strays: Strays,
) {
  down = each(1, 2)
  pages = survey.printed_map(seed, 8 / down, down).1
  strong = matching.find(pages).matches
  weak = strays.filter(stray => stray.0 < stray.1).map(((first, second, x, y)) => {
    Match { first, second, offset: Point { x, y }, evidence: matching.default_min_evidence - 1 }
  })

  layout = layout_of(pages, weak + strong)
  expect strong.all(pair => layout.joins.has(pair))
}
