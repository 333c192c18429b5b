import ./survey { cut, page_of, parcel_map }

// Empty pages never clash, so the matches alone decide where they go.
fn empty_pages(count: Int) -> List<Page> { List.filled(count, page_of("p", [])) }

fn beside(first: Int, second: Int, x: Int, evidence: Int) -> Match {
  Match { first, second, offset: Point { x, y: 0 }, evidence }
}

fn Layout.offset(self, first: Int, second: Int) -> Point? {
  if @places[first].piece != @places[second].piece { return none }
  @places[second].at.minus(@places[first].at)
}

test "a loop that closes keeps all its matches, and a page with none stays separate" {
  matches = [beside(0, 1, 10, 9), beside(1, 2, 10, 8), beside(0, 2, 20, 7)]
  layout = Layout(empty_pages(4), matches)
  expect layout.joins == matches and layout.rejections.is_empty()
  expect layout.offset(0, 2) == Point { x: 20, y: 0 }
  expect layout.offset(0, 3) is none
}

test "a loop that doesn't close loses its weakest match, and is reported" {
  weakest = beside(0, 3, 31, 6)
  layout =
    Layout(empty_pages(4), [weakest, beside(0, 1, 10, 9), beside(1, 2, 10, 8), beside(2, 3, 10, 7)])
  expect layout.offset(0, 3) == Point { x: 30, y: 0 }
  expect layout.rejections
    == [Rejection { pair: weakest, reason: :open_loop([3, 2, 1, 0], Point { x: 1, y: 0 }) }]
}

// Pages 0 and 1 overlap, and page 2 is from another map.
fn pages_with_stranger() -> List<Page> {
  map = parcel_map(1, 70, 20)
  [cut(map, 0, 0, 40, 20), cut(map, 30, 0, 40, 20), parcel_map(2, 40, 20)]
}

test "a page isn't laid on top of one that shows something else" {
  layout = Layout(pages_with_stranger(), [beside(0, 1, 30, 9), beside(0, 2, 40, 6)])
  expect layout.offset(0, 1) == Point { x: 30, y: 0 } and layout.offset(0, 2) is none
  expect layout.rejections == [Rejection { pair: beside(0, 2, 40, 6), reason: :clash }]
}

test "two pages that fit one spot equally well both stay separate" {
  layout = Layout(pages_with_stranger(), [beside(0, 1, 30, 9), beside(0, 2, 40, 9)])
  expect layout.offset(0, 1) is none and layout.offset(0, 2) is none
  expect layout.rejections.map(rejection => rejection.reason) == [:tie, :tie]
}

test "a page that fits two spots equally well stays separate" {
  layout = Layout(empty_pages(2), [beside(0, 1, 30, 9), beside(0, 1, -30, 9)])
  expect layout.offset(0, 1) is none and layout.rejections.size == 2
}

test "a page that lost a line doesn't shift the other pages" (seed: u16) {
  map = parcel_map(seed, 176, 56)
  corners = List.filled_by(16, i => Point { x: i % 4 * 40, y: i / 4 * 12 })
  var pages = corners.map(at => cut(map, at.x, at.y, 56, 20))
  damaged = 5
  _ = pages[damaged].rows.remove(10)
  pages[damaged].body.bottom -= 1

  layout = Layout(pages, matching.find(pages))
  for page, corner in corners {
    if page != damaged { expect layout.offset(0, page) == corner }
  }

  expect layout.rejections.any(rejection => rejection.reason is :open_loop(_, _))
  expect layout.rejections.all(
    rejection => [rejection.pair.first, rejection.pair.second].has(damaged)
  )
}

type Small = Int where 0 <= it < 5

test "each match is used or reported, and only joins put pages in one piece" (
  drawn: List<(Small, Small, Small, Small)>,
) {
  matches = drawn
    .map(((first, second, x, evidence)) => beside(first, second, x, evidence))
    .filter(pair => pair.first != pair.second)
  layout = Layout(empty_pages(5), matches)
  for pair in matches {
    expect layout.joins.has(pair) != layout.rejections.any(rejection => rejection.pair == pair)
  }

  var joined = graph.UnionFind.new()
  for join in layout.joins { _ = joined.union(join.first, join.second) }
  for one in 0..5 {
    for other in 0..5 {
      expect (layout.offset(one, other) is not none) == (joined.find(one) == joined.find(other))
    }
  }
}
