test "strays in both directions make one mix-up, and each has its cause" {
  strays = [
    Stray { found_in: :harbor, belongs_in: :kiln_lane },
    Stray { found_in: :tannery, belongs_in: :bell_hill },
    Stray { found_in: :kingsway, belongs_in: :kiln_lane },
    Stray { found_in: :bell_hill, belongs_in: :tannery },
    Stray { found_in: :northgate, belongs_in: :millbrook },
  ]
  ranked = gather(strays, Floor()).map(it => "{it.pair.name(Floor())}: {it.strays} {it.cause.name}")
  expect ranked == [
    "T29 and B80: 2 neighbors",
    "K14 and H7: 1 neither",
    "K14 and K41: 1 look_alike",
    "M6 and N6: 1 both",
  ]
}

test "the cause depends on where the cages stood" {
  var floor = Floor()
  floor.swap(:millbrook, :kingsway)
  expect Pair { first: :kiln_lane, second: :kingsway }.cause(floor) == :both
  expect Pair { first: :millbrook, second: :northgate }.cause(floor) == :look_alike
}

expect gather([], Floor()).is_empty()
