// What's kept in the browser from one visit to the next, and the warning of what couldn't be.
import json { Json }
import storage
import ./best { Best }
import ./records { Records }
import ./round { Round }

const records_key = "records"
const best_key = "banquet"
const muted_key = "muted"

// A slot's own notice wouldn't come a second time, so the page draws the warning.
live records_slot = storage.slot(records_key, Records(), shows_notice: false)
live best_slot = storage.slot(best_key, Best(), shows_notice: false)
live muted_slot = storage.slot(muted_key, false, shows_notice: false)

pub live stars: Records = @records_slot.value
pub live best_score: Int = @best_slot.value.eaten
pub live is_muted: Bool = @muted_slot.value

// The keys whose latest save failed, since the warning was last dismissed.
var unsaved = Set<Text>()

// Saves whatever this round has earned so far. `id` is its lettuce's.
pub fn save_round(id: Str, round: Round) {
  improve(
    @records_slot,
    records_key,
    Records(),
    falls_short: kept => kept.best(id) < round.stars().count(),
    add: kept => kept.add(id, round),
  )
  improve(
    @best_slot,
    best_key,
    Best(),
    falls_short: kept => kept.eaten < round.eaten,
    add: kept => kept.add(round),
  )
}

pub fn set_muted(muted: Bool) {
  @muted_slot.set(muted)
  report(muted_key, @muted_slot.has_failed)
}

// What a slot shows and what's really stored can differ, so this saves if either falls short. After
// a failed save, the slot has the change all the same. And it may not have heard of another tab's.
fn improve<T: Json + Copy + Owned>(
  slot: storage.slot<T>,
  key: Str,
  default: T,
  falls_short: fn(T) -> Bool,
  add: pure fn(edit T),
) {
  if falls_short(slot.value) or falls_short(stored<T>(key) else default) {
    slot.change(add)
    report(key, slot.has_failed)
  }
}

fn stored<T: Json + Owned>(key: Str) -> T? { json.try_decode<T>(try Storage.get(:local, key)) }

fn report(key: Str, has_failed: Bool) {
  if has_failed { @unsaved.add(key) } else { _ = @unsaved.swap_remove(key) }
}

pub view Warning() {
  if not @unsaved.is_empty() {
    <p role="alert">
      <span>"Your changes couldn't be saved on this device."</span>
      <button class="link" on.click={@unsaved = Set()}>"Dismiss"</button>
    </p>
  }
}
