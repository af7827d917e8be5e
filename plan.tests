const sizes = Sizes { fingerprint_bytes: 40, entry_bytes: 30, batch_bytes: 1_000_000 }
const one_in_many = Tally { compared: 100, mismatched: 1 }

fn at_delay(round_trip_ms: u32, tally: Tally = one_in_many) -> Outlook {
  Outlook { link: Link { round_trip_ms, bytes_per_second: 32_000 }, sizes, tally }
}

fn both(count: Size) -> Counts { Counts { ship: count, shore: count } }

// Chooses with no least width but the two parts that any split has.
fn choose_freely(counts: Counts, outlook: Outlook) -> Plan { choose(counts, outlook, 2) }

fn width_of(plan: Plan) -> Int {
  if plan is :split(width) { width } else { panic("it's listed") }
}

test "a longer delay gives a wider split" {
  widths =
    [u32(0), 20, 600, 10_000].map(ms => width_of(choose_freely(both(1_000_000), at_delay(ms))))
  expect widths[0] <= 4
  expect widths[0] < widths[1] < widths[2] < widths[3]
}

test "more differences in each range give a wider split" {
  sparse = Tally { compared: 1000, mismatched: 10 }
  dense = Tally { compared: 11, mismatched: 10 }
  expect width_of(choose_freely(both(2000), at_delay(2000, sparse)))
    < width_of(choose_freely(both(2000), at_delay(2000, dense)))
}

test "many ranges share a round trip, so each is split less widely" {
  crowd = Tally { compared: 100_000, mismatched: 1000 }
  expect width_of(choose_freely(both(100_000), at_delay(600, crowd)))
    < width_of(choose_freely(both(100_000), at_delay(600)))
}

test "a range is listed if that takes less time than one more round trip" {
  // A round trip of 600 ms is worth 19,200 bytes, or 640 entries.
  expect choose_freely(both(640), at_delay(600)) == :list
  expect choose_freely(both(1000), at_delay(600)) is :split(_)
  expect choose_freely(both(640), at_delay(20)) is :split(_)
}

test "a range that's almost empty on either side is listed" {
  expect choose_freely(Counts { ship: each(0, 1, 50), shore: 1_000_000 }, at_delay(600)) == :list
  expect choose_freely(Counts { ship: 1_000_000, shore: each(0, 1, 50) }, at_delay(600)) == :list
}

test "a run of new keys isn't mistaken for differences all through the range" {
  counts = Counts { ship: 10_000, shore: 30_000 }
  expect choose_freely(counts, at_delay(600)) is :split(_)
  expect choose_freely(counts, at_delay(600, Tally { compared: 100, mismatched: 100 })) is :split(_)
}

test "if no range matched, runs are looked for only in parts of 200 keys or more" {
  outlook = at_delay(600, Tally { compared: 100, mismatched: 100 })
  expect choose_freely(Counts { ship: 800, shore: 400 }, outlook) == :split(2)
  expect choose_freely(Counts { ship: 800, shore: 399 }, outlook) == :list
}

test "a split has at least the least width, and a range is listed once that costs too much" {
  expect choose(both(1000), at_delay(20), 256) == :split(256)
  expect choose(Counts { ship: each(1000, 1_000_000), shore: 1000 }, at_delay(20), 1024) == :list
}

test "a least width doesn't get a load of new keys taken for scattered ones" {
  outlook = at_delay(20, Tally { compared: 8, mismatched: 8 })
  expect choose(Counts { ship: 2500, shore: 1244 }, outlook, each(8, 64)) is :split(_)
}

fn is_about(cost: F64, expected: F64) -> Bool { (cost - expected).abs() < 0.01 }

test "the estimates are those that were worked out by hand" {
  // There's one spot, and a trip is worth 19,200 bytes. 500 of the shore's entries have no match.
  no_evidence = Tally { compared: 0, mismatched: 0 }
  estimate = Estimate(Counts { ship: 10_000, shore: 10_500 }, at_delay(600, no_evidence), 2)
  expect is_about(estimate.listing_cost(), 19_200.0 + (10_500.0 + 1.0) * 30.0)

  // It's best to split once into 100 parts, and then list one of them.
  expect is_about(
    estimate.splitting_cost(100),
    2.0 * 19_200.0 + 100.0 * 40.0 + (500.0 + 100.0 + 1.0) * 30.0,
  )

  // With 10 parts at a time, it's best to split twice.
  expect is_about(
    estimate.splitting_cost(10),
    3.0 * 19_200.0 + 20.0 * 40.0 + (500.0 + 100.0 + 1.0) * 30.0,
  )

  // Two spots fall in the same half one time in two.
  expect is_about(mismatched_among(2.0, 2.0), 1.5)
}

test "the spots that are expected go by how many ranges differed" {
  // If half of the ranges have no spot, there are ln 2 to a range, and twice that in the others.
  expect is_about(expected_spots(400, Tally { compared: 10, mismatched: 5 }), 1.386)

  all = Tally { compared: 10, mismatched: 10 }
  expect is_about(expected_spots(400, all), 20.0)

  counts = each(Counts { ship: 400, shore: 450 }, Counts { ship: 450, shore: 400 })
  estimate = Estimate(counts, at_delay(600, all), 2)
  expect is_about(estimate.spots_if_split(2), 20.0) and is_about(estimate.spots_if_split(3), 50.0)
}

test "a round trip is worth no more than a batch" {
  expect round_trip_bytes(at_delay(60_000).link, sizes) == 1_000_000.0
}

test "any input gives costs that can be compared, and a width that the ship's keys allow" (
  counts: Counts,
  outlook: Outlook,
) {
  estimate = Estimate(counts, outlook, 2)
  expect estimate.listing_cost().is_finite() and estimate.listing_cost() >= 0.0
  expect widths_between(2, counts.ship).all(width => estimate.splitting_cost(width) >= 0.0)
  if choose_freely(counts, outlook) is :split(width) { expect width <= counts.ship }
}
