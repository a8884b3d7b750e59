// What one write has done to a table.
import server/store

// Returns the key of each row that the write added, edited or removed.
pub inline fn changed_keys<V: Copy + Owned + Equal, By: store.Indexes<Text, V>>(
  before: store.Table<Text, V, store.InMemory, By>,
  after: store.Table<Text, V, store.InMemory, By>,
) -> List<Text> {
  claim every key: Text {
    if after.has_same_origin(before) and not result.has(key) { after.row(key) == before.row(key) }
  }

  var keys = Set<Text>()
  _ = after.all_changes(before, (key, _, _) => {
    _ = keys.add(key)
    true
  })

  // A proof knows what `all_changes` returns, but not which calls it makes.
  if not after.all_changes(before, (key, _, _) => keys.has(key)) {
    panic("all_changes visits every change")
  }

  keys.keys()
}
