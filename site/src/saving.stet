// What's really saved, and the warning of what isn't. A slot tells neither once a save has failed:
// its value has the change all the same, and its own notice doesn't come a second time.
import json { Json }

// Each name is a key in the browser's storage.
pub type Kept = records | banquet | muted

// Those whose latest save failed, since the warning was last dismissed.
var unsaved = Set<Kept>()

pub fn stored<T: Json + Owned>(kept: Kept) -> T? {
  json.try_decode<T>(try Storage.get(:local, kept.name))
}

pub fn report(kept: Kept, has_failed: Bool) {
  if has_failed { @unsaved.add(kept) } else { _ = @unsaved.swap_remove(kept) }
}

pub view Warning() {
  if not @unsaved.is_empty() {
    <p role="alert">
      <span>"Your changes couldn't be saved on this device."</span>
      <button class="link" on.click={@unsaved = Set()}>"Dismiss"</button>
    </p>
  }
}
