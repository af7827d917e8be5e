const sizes = Sizes { fingerprint_bytes: 40, entry_bytes: 30, batch_bytes: 1_000_000 }
const one_in_many = Tally { compared: 100, mismatched: 1 }

fn at_delay(round_trip_ms: u32, tally: Tally = one_in_many) -> Outlook {
  Outlook { link: Link { round_trip_ms, bytes_per_second: 32_000 }, sizes, tally }
}

fn both(count: Size) -> Counts { Counts { ship: count, shore: count } }

fn width_of(plan: Plan) -> Int {
  if plan is :split(width) { width } else { panic("it's listed") }
}

test "a longer delay gives a wider split" {
  widths = [u32(0), 20, 600, 10_000].map(ms => width_of(choose(both(1_000_000), at_delay(ms))))
  expect widths[0] <= 4
  expect widths[0] < widths[1] < widths[2] < widths[3]
}

test "more differences in each range give a wider split" {
  sparse = Tally { compared: 1000, mismatched: 10 }
  dense = Tally { compared: 11, mismatched: 10 }
  expect width_of(choose(both(2000), at_delay(2000, sparse)))
    < width_of(choose(both(2000), at_delay(2000, dense)))
}

test "many ranges share a round trip, so each is split less widely" {
  crowd = Tally { compared: 100_000, mismatched: 1000 }
  expect width_of(choose(both(100_000), at_delay(600, crowd)))
    < width_of(choose(both(100_000), at_delay(600)))
}

test "a range is listed if that takes less time than one more round trip" {
  // A round trip of 600 ms is worth 19,200 bytes, or 640 entries.
  expect choose(both(640), at_delay(600)) == :list
  expect choose(both(1000), at_delay(600)) is :split(_)
  expect choose(both(640), at_delay(20)) is :split(_)
}

test "a range that's almost empty on either side is listed" {
  expect choose(Counts { ship: each(0, 1, 50), shore: 1_000_000 }, at_delay(600)) == :list
  expect choose(Counts { ship: 1_000_000, shore: each(0, 1, 50) }, at_delay(600)) == :list
}

test "a run of new keys isn't mistaken for differences all through the range" {
  counts = Counts { ship: 10_000, shore: 30_000 }
  expect choose(counts, at_delay(600)) is :split(_)
  expect choose(counts, at_delay(600, Tally { compared: 100, mismatched: 100 })) == :list
}

test "any input gives costs that can be compared, and a width that the ship's keys allow" (
  counts: Counts,
  outlook: Outlook,
) {
  estimate = Estimate(counts, outlook)
  expect estimate.listing_cost().is_finite() and estimate.listing_cost() >= 0.0
  expect widths_up_to(counts.ship).all(width => estimate.splitting_cost(width) >= 0.0)
  if choose(counts, outlook) is :split(width) { expect width <= counts.ship }
}
