// One bug, and the rules for changing it. Other modules can't write its fields.
import server/store
import ./fixes { Mark }
import ./sightings { Sightings }
import ./version { Version }

// A fix is the first release that has it.
pub type Status = open | fixed(fix: Version) | reopened(fix: Version)

// A status without its fix, as groups are listed by it.
pub type Stage = open | fixed | reopened

pub table Status.stage(self) -> Stage {
  :open        => :open
  :fixed(_)    => :fixed
  :reopened(_) => :reopened
}

pub fn Status.fix(self) -> Version? {
  match self {
    :open => none
    :fixed(fix) | :reopened(fix) => fix
  }
}

pub fn Status.of(fix: Version?, is_back_in: fn(Version) -> Bool) -> Status {
  release = fix else return :open
  if is_back_in(release) { :reopened(release) } else { :fixed(release) }
}

// Returns the status once the bug has been seen in this release.
pub fn Status.after_sighting(take self, release: Version) -> Status {
  if self is :fixed(fix) and not release.is_older_than(fix) { :reopened(fix) } else { self }
}

pub type Group {
  pub readonly reports: Size,
  pub readonly seen: Sightings,
  pub readonly status: Status = :open,
  pub readonly mark: Mark = Mark {},  // After a merge or a split, its fix may not be the status's.
}
  // **No false alarm.** A bug never stands reopened on the word of releases older than its fix.
  claim if @status is :reopened(fix) { not @seen.newest.is_older_than(fix) }

pub Group is Equal

pub Group is store.Row {
  version = 2

  // Its variants are read as saved under mark 0, with its fix and all their reports since. A later
  // mark puts those reports before the FIX.
  fn upgrade(take old: GroupV1) -> Group {
    mark = Mark { number: if old.status is :fixed(_) { 1 } else { 0 }, fix: old.status.fix() }
    Group { reports: old.reports, seen: old.seen, status: old.status, mark }
  }
}

// A group as it was saved before variants had their own fixes.
type GroupV1 { reports: Size, seen: Sightings, status: Status = :open }
  claim if @status is :reopened(fix) { not @seen.newest.is_older_than(fix) }

pub GroupV1 is store.Row

pub fn Group.new(first: Sightings) -> Group { Group { reports: 1, seen: first } }

pub fn Group.count_report(edit self, report: Sightings) {
  @reports += 1
  @seen = @seen.plus(report)
  @status = @status.after_sighting(report.newest)
}

// Only later reports can reopen it. Otherwise one report with a mistaken version, such as 999,
// would keep a bug from ever being fixed.
pub fn Group.mark_fixed(edit self, fix: Version) {
  @status = :fixed(fix)
  @mark = Mark { number: @mark.number + 1, fix }
}

pub fn Group.mark_open(edit self) {
  @status = :open
  @mark = Mark { number: @mark.number + 1 }
}

// Returns the group as it is with more variants, or with only some of its own.
pub fn Group.regrouped(self, reports: Size, seen: Sightings, status: Status) -> Group {
  require if status is :reopened(fix) { not seen.newest.is_older_than(fix) }

  Group { reports, seen, status, mark: @mark }
}
