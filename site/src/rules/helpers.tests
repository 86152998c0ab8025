import ./bill { Meters, Reading }
import ./company { Owner, Platform }

// Each row is a platform, one of its users, and how much that one used.
pub fn meters_of(rows: [(Platform, Owner, Size)]) -> Meters {
  var meters: Meters = Map()
  for (platform, user, units) in rows {
    meters.get_or_insert(platform, []).push(Reading { user, units })
  }

  meters
}
