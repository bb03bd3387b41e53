fn listed(links: List<Size?>, order: List<Size>) -> List<(Int, Int)> {
  depth_first(links, order).map(place => (Int(place.at), Int(place.depth)))
}

test "an item is followed by all that's below it, and siblings keep their order" {
  links: List<Size?> = [none, 0, 0, 1, none]
  expect listed(links, [0, 1, 2, 3, 4]) == [(0, 0), (1, 1), (3, 2), (2, 1), (4, 0)]
  expect listed(links, [4, 3, 2, 1, 0]) == [(4, 0), (0, 0), (2, 1), (1, 1), (3, 2)]
}
