// One bug, and the rules for changing it.
import server/store
import ./sightings { Sightings }

pub type Group { pub readonly reports: Size, pub readonly seen: Sightings }

pub Group is store.Row, Equal

pub fn Group.new(first: Sightings) -> Group { Group { reports: 1, seen: first } }

pub fn Group.count_report(edit self, report: Sightings) {
  @reports += 1
  @seen = @seen.plus(report)
}
