test "a swap trades two pages and leaves the rest" {
  var stands = Stands.in_order(4)
  stands.swap(0, 2)
  expect stands.pages == [2, 1, 0, 3]
  expect stands.pegged_seats() == [1, 3]
}

test "a gust can leave a quartet in any of the nine orders that have only stray pages" {
  var rng = random.new(1), seen = Set<List<Int>>()
  for _ in 0..200 {
    stands = Stands.scattered(4, edit rng)
    expect stands.pages.sorted() == [0, 1, 2, 3] and stands.pegged_seats().is_empty()
    seen.add(stands.pages)
  }

  expect seen.size == 9
}
