// The stored data, and the changes that can be made to it.
import server/saved_state
import server/store
import ./signature { Digest }

pub type GroupId = distinct Int

data Group { signature: Digest, reports: Int }
data GroupIndexes { signature: store.Index<Digest> }

GroupIndexes is store.Indexes<GroupId, Group> {
  fn add_keys(edit self, _id: GroupId, group: Group) { @signature.add_unique(group.signature) }
}

pub type State {
  groups: store.Table<GroupId, Group, store.InMemory, GroupIndexes> = store.Table(),
  groups_made: Int = 0,
}

pub State is store.Tables

pub const database = saved_state.Database<State>.new()

pub State is saved_state.Stored {
  fn rules(_before: State, _after: State, edit _tx: saved_state.Tx) {}
}

// Counts a report, and returns the group that it landed in.
pub fn State.record(edit self, signature: Digest) -> GroupId {
  if @groups.find(it => it.signature, signature) is some((id, group)) {
    @groups.put(id, Group { ..group, reports: group.reports + 1 })
    return id
  }

  @groups_made += 1
  id = GroupId(@groups_made)
  @groups.insert(id, Group { signature, reports: 1 })
  id
}
