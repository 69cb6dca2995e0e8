// One bug, and the rules for changing it. Other modules can't write its fields.
import server/store
import ./sightings { Sightings }
import ./version { Version }

// A fix is the first release that has it.
pub type Status = open | fixed(fix: Version) | reopened(fix: Version)

// A status without its fix, as groups are listed by it.
pub type Stage = open | fixed | reopened

pub table Status.stage(self) -> Stage {
  :open        => :open
  :fixed(_)    => :fixed
  :reopened(_) => :reopened
}

pub fn Status.fix(self) -> Version? {
  match self {
    :open => none
    :fixed(fix) | :reopened(fix) => fix
  }
}

// Returns the status once the bug has been seen in this release.
fn Status.after_sighting(take self, release: Version) -> Status {
  if self is :fixed(fix) and not release.is_older_than(fix) { :reopened(fix) } else { self }
}

pub type Group {
  pub readonly reports: Size,
  pub readonly seen: Sightings,
  pub readonly status: Status = :open,
}
  // **No false alarm.** A bug never stands reopened on the word of releases older than its fix.
  claim if @status is :reopened(fix) { not @seen.newest.is_older_than(fix) }

pub Group is store.Row, Equal

pub fn Group.new(first: Sightings) -> Group { Group { reports: 1, seen: first } }

pub fn Group.count_report(edit self, report: Sightings) {
  @reports += 1
  @seen = @seen.plus(report)
  @status = @status.after_sighting(report.newest)
}

// Only later reports can reopen it. Otherwise one report with a mistaken version, such as 999,
// would keep a bug from ever being fixed.
pub fn Group.mark_fixed(edit self, fix: Version) { @status = :fixed(fix) }

pub fn Group.mark_open(edit self) { @status = :open }
