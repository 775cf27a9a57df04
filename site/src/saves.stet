// What the browser keeps: the diary and the unfinished sketches, mended if they're damaged.
import json { Json }
import storage
import widgets/toasts
import ./rules/drafts { Drafts }
import ./rules/week { Diary }

const diary_key = "diary"
const drafts_key = "drafts"

live diary_slot = storage.slot(diary_key, Diary {}, from_text: Diary.read)
live drafts_slot = storage.slot(drafts_key, Drafts(), from_text: Drafts.read)

pub live diary = @diary_slot.value
pub live drafts = @drafts_slot.value

var has_warned = false

// Replaces a damaged text with what can be read of it, so that the player is only told once. A slot
// won't do that, since its value is the same either way. The text is copied first, as a slot would.
fn mend<T: Json>(key: Str, read_rest: fn(Str) -> T?) {
  text = Storage.get(:local, key) else return
  if json.try_decode<T>(text) is not none { return }
  _ = Storage.set(:local, "{key}.unread", text)
  _ = Storage.set(:local, key, read_rest(text).map(rest => json.encode(rest)))

  // Both texts may be damaged, and one stays so if storage is full.
  if @has_warned { return }
  @has_warned = true
  warning = "Some of what was saved couldn't be read, and was left out."
  toasts.show(warning, kind: :warning, duration: 0s)
}

// Every save comes through one of these two, so that none writes over damage without a word.
pub fn change_diary(change: pure fn(edit Diary)) {
  mend(diary_key, Diary.read)
  @diary_slot.change(change)
}

pub fn change_drafts(change: pure fn(edit Drafts)) {
  mend(drafts_key, Drafts.read)
  @drafts_slot.change(change)
}

// The diary needs no such task, since opening a week saves it.
task mend_drafts { mend(drafts_key, Drafts.read) }

// A tab that's frozen in the background isn't told what the others save.
task catch_up {
  loop {
    await Window.wait_for(["visibilitychange"])
    @diary_slot.read_again()
    @drafts_slot.read_again()
  }
}
