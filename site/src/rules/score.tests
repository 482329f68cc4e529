const good = Tally { has_crossed: true, hanging: 5, fallen: 1, tenths: 120, spare_tenths: 330 }

expect good.score(12).points() == 1250 + 3300 and good.score(12).stars() == 3
expect Tally { ..good, tenths: 121 }.score(12).stars() == 2
expect Tally { ..good, hanging: 4, fallen: 2 }.score(12).stars() == 2
expect [0, 4, 6, 7, 13].map(most_of) == [0, 3, 5, 6, 10]

test "a run that's rained on earns nothing" {
  wet = Tally { ..good, has_crossed: false }
  expect wet.score(12).points() == 0 and wet.score(12).stars() == 0
}

expect [0, 1, 12, 13, 2388, 2389].map(on_the_clock) == [0, 1, 1, 2, 199, 200]
