// The releases that some reports came from, and when the latest one arrived.
import ./version { Version }

pub data Sightings { oldest: Version, newest: Version, last_at: Moment }

pub fn Sightings.one(release: Version, at: Moment) -> Sightings {
  Sightings { oldest: release, newest: release, last_at: at }
}

pub fn Sightings.plus(self, other: Sightings) -> Sightings {
  // The releases are the oldest and the newest of the two sides'.
  claim result.newest == @newest or result.newest == other.newest
  claim not result.newest.is_older_than(@newest) and not result.newest.is_older_than(other.newest)
  claim result.oldest == @oldest or result.oldest == other.oldest
  claim not @oldest.is_older_than(result.oldest) and not other.oldest.is_older_than(result.oldest)

  Sightings {
    oldest: version.older(@oldest, other.oldest),
    newest: version.newer(@newest, other.newest),
    last_at: max(@last_at, other.last_at),
  }
}
