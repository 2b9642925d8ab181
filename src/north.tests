import ./made_up { Channel, little }
import ./trials { survey_at }

test "a guess at a direction that takes in a neighbor's byte costs the neighbor nothing" {
  degrees = made_up.wrapped(made_up.drifting(200, 0.0, 40.0))
  file = made_up.records([
    Channel { packing: :big(2), values: made_up.drifting(200, 13_400.0, 3000.0, seed: 2) },
    Channel { packing: :big(2), values: degrees.map(value => 100.0 * value) },
  ])

  water = made_up.mooring_quantities()[1]
  found = survey_at(file, 4, [water, made_up.wind()]).candidates
  greedy = found[1].filter(
    each => each.finding.place == little(1, :uint16) and each.finding.conversion == :scaled(-2)
  )
  expect not greedy[0].north_crossings.is_empty() and greedy[0].finding.fit.is_conclusive()

  neighbor = found[0].filter(each => each.finding.place.phase == 0)
  expect not neighbor.is_empty() and doubt_flips([neighbor, greedy], file, 4)[0] == neighbor
}
