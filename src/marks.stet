// Decides which lines of `services` are marked ", but a newer one was refused as full".
//
// A mark is about one service, and lasts until that service catches up or expires. The warning at
// the top of each reply is a separate record, in warnings.stet.
import shared_state { Table, Visitor }
import ./snapshot { Version }

// Services that aren't kept are outside the quota, so their marks need a bound of their own.
const max_marks = 1_000

// The newest of a service's snapshots to have been refused as full.
data Mark { refused: Version, at: MonotonicTime }

// Where a method takes `kept`, that gives the version of a service's kept snapshot, if it has one.
pub type Marks { by_service: Table<Text, Mark> = Table() }

pub fn Marks.new() -> Marks { Marks {} }

pub fn Marks.visit_tables(edit self, edit visitor: Visitor) { @by_service.visit(edit visitor) }

pub fn Marks.count(self) -> Size { @by_service.size() }

// Even a service that isn't kept is marked, since an older and smaller snapshot may be on its way.
pub fn Marks.add(edit self, service: Text, refused: Version, is_kept: Bool, now: MonotonicTime) {
  should_add = match @by_service.get(service) {
    some(mark) => refused.is_newer_than(mark.refused)
    none => is_kept or @count() < max_marks
  }

  if should_add { @by_service.put(service, Mark { refused, at: now }) }
}

pub fn Marks.remove(edit self, service: Text) { @by_service.remove(service) }

// The services that have had a snapshot refused as full that's newer than the one that's kept.
pub fn Marks.outdated_names(self, kept: fn(Text) -> Version?) -> List<Text> {
  @by_service.keys_where((name, mark) => {
    kept(name) is some(version) and mark.refused.is_newer_than(version)
  })
}

// The services that have caught up with their mark, or haven't got in within `expiry` of it.
pub fn Marks.spent_names(
  self,
  now: MonotonicTime,
  expiry: Duration,
  kept: fn(Text) -> Version?,
) -> List<Text> {
  @by_service.keys_where((name, mark) => match kept(name) {
    some(version) => not mark.refused.is_newer_than(version)
    none => now - mark.at > expiry
  })
}
