// Decides whether to list a mismatched range or split it, and how widely.
//
// Every cost is in bytes. A round trip costs the bytes that the link could have carried meanwhile,
// so the cheapest plan is the one that's expected to end soonest.

import ./link { Link, Sizes }

// How many entries each side has in a range.
pub data Counts { ship: Size, shore: Size }

// How many ranges had their fingerprints compared in the latest round, and how many differed.
pub data Tally { compared: Size, mismatched: Size } where mismatched <= compared

fn Tally.did_all_differ(self) -> Bool { 0 < @mismatched == @compared }

// What's known of the link and of the differences, which is the same for each range in a round.
pub data Outlook { link: Link, sizes: Sizes, tally: Tally }

pub type Width = Size where it >= 2
pub type Plan = list | split(Width)

// **The cheaper way.** Whether the plan is to list unless a split is estimated to cost less, and
// then to take the cheapest split. None is narrower than the least width.
pub spec fn is_cheapest(plan: Plan, counts: Counts, outlook: Outlook, least_width: Width) -> Bool {
  estimate = Estimate(counts, outlook, least_width)
  widths = widths_between(least_width, counts.ship)
  match plan {
    :list => every width in widths { not estimate.splitting_cost(width) < estimate.listing_cost() }
    :split(chosen) => widths.has(chosen)
      and estimate.splitting_cost(chosen) < estimate.listing_cost()
      and every width in widths {
        not estimate.splitting_cost(width) < estimate.splitting_cost(chosen)
      }
  }
}

pub fn choose(counts: Counts, outlook: Outlook, least_width: Width) -> Plan {
  claim is_cheapest(result, counts, outlook, least_width)
  claim if result is :split(width) { least_width <= width <= counts.ship }

  estimate = Estimate(counts, outlook, least_width)
  splits = widths_between(least_width, counts.ship)
    .map(width => PricedSplit { width, cost: estimate.splitting_cost(width) })
  prove every split in splits { identical(split.cost, estimate.splitting_cost(split.width)) }
  cheapest(estimate.listing_cost(), splits)
}

data PricedSplit { width: Width, cost: F64 }

fn cheapest(listing_cost: F64, splits: [PricedSplit]) -> Plan {
  claim (result is :split(_)) == splits.any(split => split.cost < listing_cost)
  claim if result is :split(width) {
    any chosen in splits {
      chosen.width == width and not splits.any(other => other.cost < chosen.cost)
    }
  }

  var plan = Plan.list, lowest = listing_cost
  for at, split in splits {
    invariant every i in 0..at { not splits[i].cost < lowest }
    invariant match plan {
      :list => identical(lowest, listing_cost)
      :split(width) => lowest < listing_cost and any i in 0..at {
        splits[i].width == width and identical(splits[i].cost, lowest)
      }
    }

    if split.cost < lowest { (plan, lowest) = (:split(split.width), split.cost) }
  }

  plan
}

// Returns the widths that are worth weighing. Cost changes slowly with width, so each is about an
// eighth more than the last. A range is cut at the ship's keys, which limits how many parts it has.
fn widths_between(least: Width, most: Size) -> List<Width> {
  claim terminates
  claim every width in result { least <= width <= most }
  claim every wanted in least..=most {
    any width in result { width <= wanted <= width + width / 8 }
  }

  var widths = List<Width>(), width = Int(least)
  while width <= most {
    widths.push(width)
    width += width / 8 + 1
  }

  widths
}

// Cutting a range into parts of this many keys adds only a few percent to the cost of listing it.
const keys_in_large_part = 200

type Estimate {
  // The shore's entries that may have a match on the ship, and those that can't.
  common: F64,
  surplus: F64,

  // In how many separate places the range is expected to differ.
  spots: F64,

  // The gap between the counts, if it may be keys that are scattered all through the range.
  scattered: F64,

  // The widest split that takes the gap for runs instead.
  widest_for_runs: Size,

  // This range's share of a round trip.
  trip_bytes: F64,
  fingerprint_bytes: F64,
  entry_bytes: F64,
}
  claim @common <= 1e17  // It's a Size, so `splitting_cost` gets past it.

fn Estimate.new(counts: Counts, outlook: Outlook, least_width: Width) -> Estimate {
  common = min(counts.ship, counts.shore)

  // All the mismatched ranges travel together, so they share the wait.
  sharers = max(outlook.tally.mismatched, 1)
  Estimate {
    common: F64(common),
    surplus: F64(counts.shore - common),
    spots: expected_spots(common, outlook.tally),
    scattered: if outlook.tally.did_all_differ() {
      F64((counts.ship - counts.shore).abs())
    } else {
      0.0
    },
    widest_for_runs: widest_for_runs(common, least_width),
    trip_bytes: round_trip_bytes(outlook.link, outlook.sizes) / F64(sharers),
    fingerprint_bytes: F64(outlook.sizes.fingerprint_bytes),
    entry_bytes: F64(outlook.sizes.entry_bytes),
  }
}

// Sending more than a batch takes another round trip anyway, so no trip is worth more than that.
fn round_trip_bytes(link: Link, sizes: Sizes) -> F64 {
  min(F64(link.bytes_per_second) * F64(link.round_trip_ms) / 1000.0, F64(sizes.batch_bytes))
}

// A gap between the counts is left out, since it's usually a few runs of new or deleted keys.
fn expected_spots(common: Size, tally: Tally) -> F64 {
  // Until there's evidence, the catalogs are taken to be nearly the same.
  if tally.mismatched == 0 { return 1.0 }

  // If no range matched, there could be anything from one spot to one for each entry, so this takes
  // their geometric mean.
  if tally.did_all_differ() { return F64(max(common, 1)).sqrt() }

  // If spots fall at random, m to a range on average, then e^-m of the ranges have none. The rest
  // share them all.
  share = F64(tally.mismatched) / F64(tally.compared)
  -(-share).log1p() / share
}

// Until a part matches, runs look just like scattered keys. To take them for that could be to list
// the whole catalog, so a split into large parts, which costs little if it's in vain, expects runs.
// So does the narrowest that's allowed, if the range has room for two such parts.
fn widest_for_runs(common: Size, least_width: Width) -> Size {
  large_parts = common / keys_in_large_part
  if large_parts >= 2 { max(large_parts, least_width) } else { 0 }
}

fn Estimate.spots_if_split(self, width: Width) -> F64 {
  if width <= @widest_for_runs { @spots } else { max(@spots, @scattered) }
}

fn Estimate.listing_cost(self) -> F64 { @cost_to_list(1.0, @spots) }

// Returns the cost of splitting this widely for the best number of rounds, and then listing.
fn Estimate.splitting_cost(self, width: Width) -> F64 {
  claim terminates
  claim never panics

  spots = @spots_if_split(width)
  var parts = 1.0, spent = 0.0, lowest = F64.infinity()
  spec var rounds = 0
  while parts < @common {
    invariant 0 <= rounds <= 1 << 60 and parts >= 1.0 and parts >= F64(rounds) / 2.0
    decreases (1 << 60) - rounds

    spec rounds += 1
    spent += @trip_bytes + mismatched_among(parts, spots) * F64(width) * @fingerprint_bytes
    parts *= F64(width)
    lowest = min(lowest, spent + @cost_to_list(parts, spots))
  }

  lowest
}

// Returns the cost of listing the parts that mismatch, once the range is in this many. Asking for a
// listing counts as one more entry.
fn Estimate.cost_to_list(self, parts: F64, spots: F64) -> F64 {
  @trip_bytes + (@surplus + mismatched_among(parts, spots) * (@common / parts + 1.0)) * @entry_bytes
}

// Returns how many of this many equal parts are expected to have a spot.
fn mismatched_among(parts: F64, spots: F64) -> F64 {
  parts * (1.0 - (1.0 - 1.0 / parts).pow(spots))
}
