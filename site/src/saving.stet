// The sitting as the browser keeps it. It's saved at each change, and shared by every tab.
import json
import storage
import widgets/toasts
import ./bench
import ./rules/piano { neglected }
import ./rules/session { Session }
import ./rules/sitting { Sitting }

pub fn new_session() -> Session { Session(neglected(Random.below(1_000_000))) }

// Earlier versions of the page saved in `:local`, which doesn't outlast a crash as `:unsent` does.
fn earlier_sitting() -> Sitting? { json.try_decode<Sitting>(try Storage.get(:local, "sitting")) }

var first_sitting = earlier_sitting() else Sitting { session: new_session() }

live saved =
  storage.slot("sitting", @first_sitting, area: :unsent, on.outside_change: bench.forget_blow())

pub live sitting = @saved.value
pub live is_unreadable = @saved.is_unreadable

// The change is made to the newest saved sitting, which this tab may not have heard of yet.
pub fn change(make_change: pure fn(edit Sitting)) { @saved.change(make_change) }

// For what can't be undone. She decided on it while looking at `seen`, so it's dropped if another
// tab has changed the sitting since.
pub fn replace_sitting(seen: Sitting, next: Sitting) -> Bool {
  is_done = @saved.change(it => {
    if it != seen { return false }
    it = next
    true
  })

  if not is_done {
    toasts.show("The piano changed meanwhile, so nothing was done.", kind: :warning)
  }

  is_done
}
