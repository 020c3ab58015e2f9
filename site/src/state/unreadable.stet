// The latest of the browser's saves that couldn't be read, which its owner may be able to mend.
import browser
import page { StorageArea }
import storage
import ../plan { Plan }
import ./save_places { key }

var latest: Text? = find_latest()
live other_tabs = storage.watch(key, on.outside_change: read_again())

pub live is_on_offer = @latest is not none

pub fn read_again() { @latest = find_latest() }

pub fn download() {
  read_again()
  if @latest is some(text) { Files.download(File([text], "Unreadable snow plan.json")) }
}

// The plan's slot would do this as it saves, but not for a text that it has set aside before, and
// then another would pass for the latest.
pub fn set_aside() {
  text = @latest else return
  earlier = texts_set_aside(save_places.area)

  // If there's no room for a copy, the slot won't save over the original.
  if earlier.last() != text {
    _ = Storage.set(save_places.area, key_of(earlier.size + 1), text)
  }
}

// This looks from the newest to the oldest.
fn find_latest() -> Text? {
  for area in [save_places.area, save_places.earlier_area] {
    if Storage.get(area, key) is some(text) and Plan.parse(text) is none { return text }
    if texts_set_aside(area).last() is some(text) { return text }
  }

  none
}

// Oldest first.
fn texts_set_aside(area: StorageArea) -> List<Text> {
  var texts = List<Text>()
  while Storage.get(area, key_of(texts.size + 1)) is some(text) { texts.push(text) }
  texts
}

// These are the keys under which storage.slot keeps what it couldn't read.
fn key_of(number: Int) -> Text {
  if number == 1 { "{key}.unread" } else { "{key}.unread.{number}" }
}
