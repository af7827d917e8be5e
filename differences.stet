// Compares the two sides' listings of a range.

import ./catalog { Entry }

// A `missing` key is only ashore, an `extra` one is only on the ship, and a `changed` one is in
// both catalogs with different values.
pub type Kind = missing | extra | changed

pub data Difference { key: List<u8>, kind: Kind }

// Returns the differences in key order. Each listing has to be in key order, with no key repeated.
pub fn between(ship: [Entry], shore: [Entry]) -> List<Difference> {
  var found = List<Difference>(), ship_at = 0, shore_at = 0
  while ship_at < ship.size or shore_at < shore.size {
    if shore_at == shore.size or (ship_at < ship.size and ship[ship_at].key < shore[shore_at].key) {
      found.push(Difference { key: ship[ship_at].key, kind: :extra })
      ship_at += 1
    } else if ship_at == ship.size or shore[shore_at].key < ship[ship_at].key {
      found.push(Difference { key: shore[shore_at].key, kind: :missing })
      shore_at += 1
    } else {
      if ship[ship_at].fingerprint != shore[shore_at].fingerprint {
        found.push(Difference { key: ship[ship_at].key, kind: :changed })
      }

      ship_at += 1
      shore_at += 1
    }
  }

  found
}
