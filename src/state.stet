// The stored data, and the changes that can be made to it.
import server/saved_state
import server/store
import ./sightings { Sightings }
import ./signature { Digest, Signature }

pub type GroupId = distinct Int

pub data Group { signature: Digest, error: Text, at: Text?, reports: Size, seen: Sightings }
pub data GroupIndexes { signature: store.Index<Digest>, rank: store.Index<Int> }

pub GroupIndexes is store.Indexes<GroupId, Group> {
  fn add_keys(edit self, _id: GroupId, group: Group) {
    @signature.add_unique(group.signature)
    @rank.add(-group.reports)
  }
}

pub type State {
  pub readonly groups: store.Table<GroupId, Group, store.InMemory, GroupIndexes> = store.Table(),
  pub readonly reports: Size = 0,  // How many have ever been received.
  groups_made: Int = 0,
}

pub State is store.Tables

pub const database = saved_state.Database<State>.new()

pub State is saved_state.Stored {
  // This runs after every change, and nothing is saved if a rule is broken.
  fn rules(before: State, after: State, edit tx: saved_state.Tx) {
    groups_add_up = after.groups.total_change(before.groups, group => group.reports)
      == i128(after.reports) - i128(before.reports)
    kept_total = tx.keeps_rule("the groups' counts add up to the reports received", groups_add_up)
    proved require kept_total
  }
}

// Counts a report, and returns the group that it landed in.
pub fn State.record(edit self, signature: Signature, seen: Sightings) -> GroupId {
  @reports += 1
  digest = signature.digest()
  if @groups.find(it => it.signature, digest) is some((id, group)) {
    @groups.put(id, Group { ..group, reports: group.reports + 1, seen: group.seen.plus(seen) })
    return id
  }

  @groups_made += 1
  id = GroupId(@groups_made)
  at = signature.calls.first()
  @groups.insert(id, Group { signature: digest, error: signature.error, at, reports: 1, seen })
  id
}
