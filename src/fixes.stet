// Which fix a variant has, and whether it has been reported since.
import server/store
import ./version { Version }

// The fix of one variant, or the latest of several, and the newest release that could reopen it.
// For a variant with a fix, that leaves out reports from before the FIX, and from older releases.
pub data Standing { fix: Version? = none, newest: Version? = none }

// Whether the reports would reopen a bug that was fixed in this release.
pub fn Standing.is_live_in(self, release: Version) -> Bool {
  @newest is some(newest) and not newest.is_older_than(release)
}

// Whether it can be that of a variant with this newest release. With no fix, every report counts.
pub spec fn Standing.fits(self, newest_ever: Version) -> Bool {
  (@fix is not none or @is_live_in(newest_ever))
    and if @newest is some(newest) { not newest_ever.is_older_than(newest) }
}

pub fn Standing.after_report(self, release: Version) -> Standing {
  // The report counts against the variant's own fix, and any later one that its group may have.
  claim result.fix == @fix
  claim every fix: Version {
    if not (@fix is some(own) and fix.is_older_than(own)) {
      result.is_live_in(fix) == (@is_live_in(fix) or not release.is_older_than(fix))
    }
  }

  if @fix is some(fix) and release.is_older_than(fix) { return self }
  if @is_live_in(release) { self } else { Standing { fix: @fix, newest: release } }
}

pub fn Standing.plus(take self, other: Standing) -> Standing {
  is_newer = other.newest is some(release) and not @is_live_in(release)
  Standing { fix: later(@fix, other.fix), newest: if is_newer { other.newest } else { @newest } }
}

pub fn later(a: Version?, b: Version?) -> Version? {
  if is_earlier(a, b) { b } else { a }
}

// Fixes in one release go by their spelling, so a group's doesn't depend on the order of its
// merges.
pub fn is_earlier(a: Version?, b: Version?) -> Bool {
  second = b else return false
  first = a else return true
  first.sorts_before(second)
}

// ## How it's saved
// FIX has to work on a full store, however many variants its group has. So it only marks the group,
// and a standing that was saved under an earlier mark is read as having got that FIX.

// A group's last FIX or UNFIX. Each has a higher number than the one before.
pub data Mark { number: Int = 0, fix: Version? = none }

// A fix is usually the mark's, and a release the newest that the variant was ever seen in. Those
// aren't saved again, so a bug that comes back seldom needs room either. The Box keeps rows small
// while a merge holds all of a group's at once.
type Entry = usual | other(Box<Version?>)

pub type SavedStanding { pub readonly mark: Int = 0, fix: Entry = :usual, newest: Entry = :usual }

pub SavedStanding is store.Row, Equal

pub fn SavedStanding.usual() -> SavedStanding { SavedStanding {} }

pub fn Standing.saved(self, mark: Mark, newest_ever: Version) -> SavedStanding {
  claim result.read(mark, newest_ever) == self and result.mark == mark.number

  SavedStanding {
    mark: mark.number,
    fix: if @fix == mark.fix { :usual } else { :other(Box.of(@fix)) },
    newest: if @newest == newest_ever { :usual } else { :other(Box.of(@newest)) },
  }
}

pub fn SavedStanding.read(self, mark: Mark, newest_ever: Version) -> Standing {
  if @mark != mark.number {
    return Standing { fix: mark.fix, newest: if mark.fix is none { newest_ever } else { none } }
  }

  Standing {
    fix: if @fix is :other(fix) { fix.value } else { mark.fix },
    newest: if @newest is :other(release) { release.value } else { newest_ever },
  }
}
