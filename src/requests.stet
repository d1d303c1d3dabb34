// The plans that players have asked for and not yet been given. Players are served in rotation, so
// one who asks for many delays each of the others by only one.
import shared_state { KeyQueue, Table, Tx, Visitor }
import tasks
import ./commands { Target }

pub const added = tasks.Notify.new()

// A player is in both, with their oldest target first, or else in neither.
pub type Requests { targets: Table<Text, List<Target>>, askers: KeyQueue<Text> }

pub fn new() -> Requests { Requests { targets: Table(), askers: KeyQueue() } }

pub fn Requests.visit(edit self, edit visitor: Visitor) {
  @targets.visit(edit visitor)
  @askers.visit(edit visitor)
}

pub fn Requests.asker_count(self) -> Size { @askers.size() }

pub fn Requests.count_from(self, name: Str) -> Size { @targets.get(name)?.size else 0 }

pub fn Requests.oldest_from(self, name: Str) -> Target? { @targets.get(name)?.first() }

pub fn Requests.add(edit self, edit tx: Tx, name: Str, target: Target) {
  if not @askers.has(name) { @askers.push_back(name) }
  @targets.get_or_insert(name, []).push(target)
  tx.wake_all(added)
}

// Returns the player to serve next, who goes to the back.
pub fn Requests.rotate(edit self) -> Text? {
  name = try @askers.pop_front()
  @askers.push_back(name)
  name
}

pub fn Requests.remove_oldest(edit self, name: Str) {
  if @count_from(name) > 1 { _ = @targets.at_to_edit(name).remove(0) } else { @remove_all(name) }
}

pub fn Requests.remove_all(edit self, name: Str) {
  @targets.remove(name)
  @askers.remove(name)
}
