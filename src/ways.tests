// The claims say which way is the best. These try their spec functions against answers that were
// worked out by hand.

test "two favourites that sound poor together are passed over" {
  chart: Chart = [
    [Choice { score: 50 }, Choice { score: 40 }],
    [Choice { score: 50, joins: [10, 45] }, Choice { score: 30, joins: [40, 50] }],
  ]

  expect best_way(chart, :unlimited) == Way { picks: [1, 0], total: 135 }
}

test "an unrated join isn't used, however good its versions are" {
  chart: Chart = [
    [Choice { score: 50 }, Choice { score: 10 }],
    [Choice { score: 50, joins: [none, none] }, Choice { score: 10, joins: [none, 10] }],
  ]

  expect best_way(chart, :unlimited) == Way { picks: [1, 1], total: 30 }
}

test "rated joins that don't meet at a version make no way through" {
  chart: Chart = [
    [Choice { score: 30 }],
    [Choice { score: 30, joins: [30] }, Choice { score: 30, joins: [none] }],
    [Choice { score: 30, joins: [none, 30] }],
  ]

  expect best_way(chart, :unlimited) is none
}

test "there's no way through a tune with no sections, or with an empty one" {
  expect best_way([], :unlimited) is none
  expect best_way([[Choice { score: 30 }], []], :unlimited) is none
  expect best_way([[], [Choice { score: 30 }]], :unlimited) is none
}

test "a tune of one section needs no join" {
  expect best_way([[Choice { score: 20 }, Choice { score: 35 }]], :unlimited)
    == Way { picks: [1], total: 35 }
}

test "a tie goes to the version that's listed first, working back from the end" {
  chart: Chart = [
    [Choice { score: 30 }, Choice { score: 30 }, Choice { score: 30 }],
    [Choice { score: 30, joins: [none, 30, 30] }, Choice { score: 30, joins: [30, 30, 30] }],
  ]

  expect best_way(chart, :unlimited) == Way { picks: [1, 0], total: 90 }
}

test "a later section settles a tie before an earlier one does, but never beats a higher total" {
  joins_crossed: List<Choice> = [
    Choice { score: 30, joins: [none, 30] },
    Choice { score: 30, joins: [30, none] },
  ]
  var chart: Chart = [
    [Choice { score: 30 }, Choice { score: 30 }],
    joins_crossed,
    [Choice { score: 30, joins: [30, 30] }],
  ]

  expect best_way(chart, :unlimited) == Way { picks: [1, 0, 0], total: 150 }
  chart[0][0].score = 31
  expect best_way(chart, :unlimited) == Way { picks: [0, 1, 0], total: 151 }
}

// ## With a limit

fn lasting(seconds: Int) -> Length { Length { seconds } }

test "a way that takes just the limit fits, and one that takes a second more doesn't" {
  chart: Chart = [
    [Choice { score: 50, length: lasting(61) }, Choice { score: 30, length: lasting(60) }],
    [Choice { score: 30, joins: [30, 30], length: lasting(60) }],
  ]

  expect best_way(chart, :at_most(lasting(121))) == Way { picks: [0, 0], total: 110 }
  expect best_way(chart, :at_most(lasting(120))) == Way { picks: [1, 0], total: 90 }
  expect best_way(chart, :at_most(lasting(119))) is none
}

test "an untimed version counts only where there's no limit" {
  chart: Chart = [[Choice { score: 50 }, Choice { score: 30, length: lasting(900) }]]
  expect best_way(chart, :unlimited)?.total == 50
  expect best_way(chart, each(:only_timed, :at_most(lasting(900))))?.total == 30
}

test "a tie goes to the version that's listed first, even if another is shorter" {
  chart: Chart = [
    [Choice { score: 30, length: lasting(50) }, Choice { score: 30, length: lasting(10) }],
    [
      Choice { score: 30, joins: [30, 30], length: lasting(50) },
      Choice { score: 30, joins: [30, 30], length: lasting(10) },
    ],
  ]

  expect best_way(chart, :at_most(lasting(100)))?.picks == [0, 0]
  expect best_way(chart, :at_most(lasting(99)))?.picks == [1, 0]
  expect best_way(chart, :at_most(lasting(59)))?.picks == [1, 1]
}

test "in the largest tune, the last sections keep their first versions and the first get the time" {
  stars = [1, 2, 3, 4, 5, 5]
  chart: Chart = List.filled_by(30, section => List.filled_by(6, version => Choice {
    score: 10 * stars[version],
    joins: List.filled(if section == 0 { 0 } else { 6 }, some(30)),
    length: lasting(10 * (version + 1)),
  }))

  way = best_way(chart, :at_most(lasting(900))) else panic("nothing fits")
  expect way.picks == List.filled(15, Size(4)) + List.filled(15, Size(0)) and way.total == 1770
  expect way.picks.sum(pick => 10 * (pick + 1)) == 900
}
