import ./matching { Match }
import ./survey { page_of, printed_map }

test "a missing page leaves an enclosed hole" {
  var pages = printed_map(1, 3, 3).1
  _ = pages.remove(4)
  joined = atlas.join(pages)
  found = Problems.of(joined, joined.pieces.map(piece => drawing.draw(piece, Marks.not_on(pages))))
  expect found
    == Problems { holes: ["map.txt within lines 21-24, columns 57-80: 96 cells, enclosed"] }
  expect not found.is_empty()
}

test "an open loop names its pages, and says how far it's off" {
  pages = ["a", "b", "c"].map(name => page_of(name, []))
  pair = Match { first: 0, second: 2, offset: origin, evidence: 6 }
  expect describe_rejection(pages, Rejection {
    pair,
    reason: :open_loop([2, 1, 0], Point { x: 0, y: -1 }),
  }) == "a and c: the loop c -> b -> a -> c is off by 1 line and 0 columns"
}
