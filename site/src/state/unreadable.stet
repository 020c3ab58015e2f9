// The latest of the browser's saves that couldn't be read, which its owner may be able to mend.
import browser
import page { StorageArea }
import storage
import ../plan { Plan }

var latest: Text? = find_latest()
live other_tabs = storage.watch("plan", on.outside_change: read_again())

pub live is_on_offer = @latest is not none

pub fn read_again() { @latest = find_latest() }

pub fn download() {
  read_again()
  if @latest is some(text) { Files.download(File([text], "Unreadable snow plan.json")) }
}

// The plan's slot would do this as it saves, but not for a text that it has set aside before, and
// then another would pass for the latest.
pub fn set_aside() {
  text = @latest else return
  earlier = texts_set_aside(:unsent)

  // If there's no room for a copy, the slot won't save over the original.
  if earlier.last() != text { _ = Storage.set(:unsent, key_of(earlier.size + 1), text) }
}

// Earlier versions of the page saved in :local, so what's there is older.
fn find_latest() -> Text? {
  for area in [StorageArea.unsent, StorageArea.local] {
    if Storage.get(area, "plan") is some(text) and Plan.parse(text) is none { return text }
    if texts_set_aside(area).last() is some(text) { return text }
  }

  none
}

// Oldest first.
fn texts_set_aside(area: StorageArea) -> List<Text> {
  var texts = List<Text>()
  while Storage.get(area, key_of(texts.size + 1)) is some(text) { texts.push(text) }
  texts
}

// These are the keys under which storage.slot keeps what it couldn't read.
fn key_of(number: Int) -> Text {
  if number == 1 { "plan.unread" } else { "plan.unread.{number}" }
}
