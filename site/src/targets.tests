test "the target or fewer earns three stars, one more spell earns two, and any more earn one" {
  target = Target { spells: 2, is_par: each(false, true) }
  expect [1, 2, 3, 4, 9].map(spells => target.stars_for(spells)) == [3, 3, 2, 1, 1]
}
