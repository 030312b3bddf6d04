import ./helpers { rules_of }

test "the usual rules put sand and then grass between water and cliff" {
  rules = Rules.usual()
  expect rules == rules_of("ws sg gc")
  expect rules.between(:water, :sand) == some([])
  expect rules.between(:water, :grass) == some([:sand])
  expect rules.between(:water, :cliff) == some([:sand, :grass])
  expect rules.between(:cliff, :water) == some([:grass, :sand])
}

test "nothing joins a terrain that may touch no other" {
  expect rules_of("ws sg").between(:water, :cliff) is none
}

test "the higher terrain gives way, unless it comes first in a chain" {
  expect Rules.usual().gives_way(:grass, :water) and not Rules.usual().gives_way(:water, :grass)
  expect rules_of("ws wg wc").gives_way(:cliff, :sand)
  expect rules_of("wc gc sg").gives_way(:sand, :cliff)
}
