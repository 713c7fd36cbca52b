test "gentle ripples become broken ridges" {
  young = first_pavement(each(1, 2))
  expect young.broken_count() == 0
  expect young.after(55).broken_count() > 500
}

test "a seed always grows the same roots, and another seed grows others" {
  expect plant_roots(7) == plant_roots(7) and plant_roots(7) != plant_roots(8)
}
