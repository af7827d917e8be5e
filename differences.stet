// Compares the two sides' listings of a range.

import ./catalog { Entry, Fingerprint, has_key }

// A `missing` key is only ashore, an `extra` one is only on the ship, and a `changed` one is in
// both catalogs with different values.
pub type Kind = missing | extra | changed

pub data Difference { key: List<u8>, kind: Kind }

// A difference as a comparison keeps it, with the fingerprint of each side that has the key. When
// one side writes the key, the other's fingerprint says what becomes of the difference. Checkpoints
// from before there were journals have no fingerprints.
pub data Finding {
  key: List<u8>,
  kind: Kind,
  ship: Fingerprint? = none,
  shore: Fingerprint? = none,
}

// Returns how the sides differ, if these are their fingerprints for the key.
pub fn Finding.of(key: [u8], ship: Fingerprint?, shore: Fingerprint?) -> Finding? {
  if ship == shore { return none }
  kind: Kind = if ship is none { :missing } else if shore is none { :extra } else { :changed }
  Finding { key, kind, ship, shore }
}

pub fn Finding.difference(self) -> Difference { Difference { key: @key, kind: @kind } }

pub spec fn is_in_order(found: [Finding]) -> Bool {
  every j in 0..found.size {
    every i in 0..j { found[i].key < found[j].key }
  }
}

pub spec fn names(found: [Finding], key: [u8]) -> Bool {
  any each in found { each.key == key }
}

// Whether the two listings really differ in this way.
spec fn is_real(finding: Finding, ship: [Entry], shore: [Entry]) -> Bool {
  gives(ship, finding.key, finding.ship)
    and gives(shore, finding.key, finding.shore)
    and match finding.kind {
      :missing => finding.ship is none and finding.shore is not none
      :extra => finding.ship is not none and finding.shore is none
      :changed => finding.ship is some(ours) and finding.shore is some(theirs) and ours != theirs
    }
}

// Whether the listing has this fingerprint for the key, or lacks the key if there's none.
spec fn gives(entries: [Entry], key: [u8], fingerprint: Fingerprint?) -> Bool {
  if fingerprint is none { return not has_key(entries, key) }
  any entry in entries { entry.key == key and entry.fingerprint == fingerprint }
}

// Whether these are real differences, and name every entry that the other side doesn't also have.
pub spec fn are_between(found: [Finding], ship: [Entry], shore: [Entry]) -> Bool {
  is_in_order(found)
    and every each in found { is_real(each, ship, shore) }
    and every entry in ship { shore.has(entry) or names(found, entry.key) }
    and every entry in shore { ship.has(entry) or names(found, entry.key) }
}

// Returns the differences in key order. Each listing has to be in key order, with no key repeated.
pub fn between(ship: [Entry], shore: [Entry]) -> List<Finding> {
  claim if catalog.is_in_order(ship) and catalog.is_in_order(shore) {
    are_between(result, ship, shore)
  }

  spec is_sorted = catalog.is_in_order(ship) and catalog.is_in_order(shore)
  var found = List<Finding>(), ship_at = 0, shore_at = 0
  while ship_at < ship.size or shore_at < shore.size {
    // What's been found is right, and accounts for every entry that has been passed.
    invariant if is_sorted {
      is_in_order(found) and every each in found { is_real(each, ship, shore) }
    }

    invariant every i in 0..ship_at { shore.has(ship[i]) or names(found, ship[i].key) }
    invariant every i in 0..shore_at { ship.has(shore[i]) or names(found, shore[i].key) }

    // Whatever has been passed comes before whatever is next, on either side.
    invariant if is_sorted and ship_at < ship.size {
      every each in found { each.key < ship[ship_at].key }
        and every i in 0..shore_at { shore[i].key < ship[ship_at].key }
    }

    invariant if is_sorted and shore_at < shore.size {
      every each in found { each.key < shore[shore_at].key }
        and every i in 0..ship_at { ship[i].key < shore[shore_at].key }
    }

    if shore_at == shore.size or (ship_at < ship.size and ship[ship_at].key < shore[shore_at].key) {
      ours = ship[ship_at]
      found.push(Finding { key: ours.key, kind: :extra, ship: ours.fingerprint })
      ship_at += 1
    } else if ship_at == ship.size or shore[shore_at].key < ship[ship_at].key {
      theirs = shore[shore_at]
      found.push(Finding { key: theirs.key, kind: :missing, shore: theirs.fingerprint })
      shore_at += 1
    } else {
      (ours, theirs) = (ship[ship_at].fingerprint, shore[shore_at].fingerprint)
      if ours != theirs {
        found.push(Finding { key: ship[ship_at].key, kind: :changed, ship: ours, shore: theirs })
      }

      ship_at += 1
      shore_at += 1
    }
  }

  found
}
