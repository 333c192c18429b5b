test "the order of a page's neighbors doesn't change its testimony" {
  heard = List.filled_by(3, _ => {
    sight = each(Sight.all)
    faults = if sight is :known_map | :too_little { 0 } else { each(0, 1) }
    Testimony { page: 0, trust: each(1, 2), sight, faults }
  })

  expect best_of(heard.reversed()) == best_of(heard)
  expect best_of(heard[1..] + heard[..1]) == best_of(heard)
}
