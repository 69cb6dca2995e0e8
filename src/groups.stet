// One bug, and the rules for changing it. Other modules can't write its fields.
import server/store
import ./sightings { Sightings }
import ./version { Version }

// A fix is the first release that has it.
pub type Status = open | fixed(fix: Version) | reopened(fix: Version)

// A status without its fix, as groups are listed by it.
pub type Stage = open | fixed | reopened

pub table Status.stage(self) -> Stage {
  :open        => :open
  :fixed(_)    => :fixed
  :reopened(_) => :reopened
}

pub fn Status.fix(self) -> Version? {
  match self {
    :open => none
    :fixed(fix) | :reopened(fix) => fix
  }
}

// Returns the status once the bug has been seen in this release.
fn Status.after_sighting(take self, release: Version) -> Status {
  if self is :fixed(fix) and not release.is_older_than(fix) { :reopened(fix) } else { self }
}

pub type Group {
  pub readonly reports: Size,
  pub readonly seen: Sightings,
  pub readonly status: Status = :open,
}
  // **No false alarm.** A bug never stands reopened on the word of releases older than its fix.
  claim if @status is :reopened(fix) { not @seen.newest.is_older_than(fix) }

pub Group is store.Row, Equal

pub fn Group.new(first: Sightings) -> Group { Group { reports: 1, seen: first } }

pub fn Group.count_report(edit self, report: Sightings) {
  @reports += 1
  @seen = @seen.plus(report)
  @status = @status.after_sighting(report.newest)
}

// Only later reports can reopen it. Otherwise one report with a mistaken version, such as 999,
// would keep a bug from ever being fixed.
pub fn Group.mark_fixed(edit self, fix: Version) { @status = :fixed(fix) }

pub fn Group.mark_open(edit self) { @status = :open }

// Takes in another group's reports. The two are one bug, which isn't gone until the later of their
// fixes, and has come back if a side that wasn't marked fixed has been seen since then.
pub fn Group.absorb(edit self, other: Group) {
  claim @reports == old @reports + other.reports
  claim (@status is :open) == (old @status is :open and other.status is :open)

  // No fix is lost or moved earlier, which would let an old release reopen the bug.
  claim keeps_fix(@status, old @status) and keeps_fix(@status, other.status)

  // Two fixed bugs stay fixed, and a bug that's still crashing after the fix isn't hidden.
  claim if @status.fix() is some(fix) {
    (@status is :reopened(_)) == ((old self).is_live_in(fix) or other.is_live_in(fix))
  }

  var status = merged_fix(@status, other.status)
  if @status is not :fixed(_) { status = status.after_sighting(@seen.newest) }
  if other.status is not :fixed(_) { status = status.after_sighting(other.seen.newest) }
  self = Group { reports: @reports + other.reports, seen: @seen.plus(other.seen), status }
}

fn merged_fix(a: Status, b: Status) -> Status {
  match (a.fix(), b.fix()) {
    (some(one), some(another)) => :fixed(version.newer(one, another))
    (some(fix), none) | (none, some(fix)) => :fixed(fix)
    (none, none) => :open
  }
}

pub spec fn keeps_fix(merged: Status, side: Status) -> Bool {
  if side.fix() is some(fix) { merged.fix() is some(kept) and not kept.is_older_than(fix) }
}

pub spec fn Group.is_live_in(self, release: Version) -> Bool {
  @status is not :fixed(_) and not @seen.newest.is_older_than(release)
}

// Returns a group for some of this one's reports. It has the same status, except that a part which
// has only been seen in releases older than the fix is fixed again.
pub fn Group.part(self, reports: Size, seen: Sightings) -> Group {
  claim result.reports == reports and result.status.fix() == @status.fix()
  claim (result.status is :reopened(_))
    == (@status is :reopened(fix) and not seen.newest.is_older_than(fix))

  if @status is :reopened(fix) {
    return Group { reports, seen, status: Status.fixed(fix).after_sighting(seen.newest) }
  }

  Group { reports, seen, status: @status }
}
