// The releases that some reports came from, and when the latest one arrived.
import ./version { Version }

pub data Sightings { oldest: Version, newest: Version, last_at: Moment }

pub fn Sightings.one(release: Version, at: Moment) -> Sightings {
  Sightings { oldest: release, newest: release, last_at: at }
}

pub fn Sightings.plus(self, other: Sightings) -> Sightings {
  Sightings {
    oldest: version.older(@oldest, other.oldest),
    newest: version.newer(@newest, other.newest),
    last_at: max(@last_at, other.last_at),
  }
}
