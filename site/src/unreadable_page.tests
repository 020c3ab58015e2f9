// A plan in the browser that can't be read.
import test_tabs { BrowserTab, TabStorageArea, css, open_tab, role, wait }

with test_tabs

const offer = "Download the unreadable plan"
const warning = "The plan that this browser saved can’t be read, so this is the example."

fn download_by(tab: BrowserTab, target: Str) -> Text {
  wait(1s)  // Chromium drops downloads that come faster than ten a second.
  earlier = tab.downloads().size
  tab.click(target)
  tab.downloads()[earlier].text()
}

fn from_warning(tab: BrowserTab) -> Text { download_by(tab, css(".alert button", text: offer)) }

fn from_menu(tab: BrowserTab) -> Text {
  tab.click("Plan")
  download_by(tab, role(:menuitem, offer))
}

test "a save that can't be read can be downloaded, even after a change and a reload" {
  text = `{"name": "Érable Ct", "map": [`
  tab = open_tab("/")
  tab.store(:unsent, "plan", text)
  tab.reload()
  expect tab.is_visible(warning) and tab.value("Neighborhood") == "Alder Court"
  expect from_warning(tab) == text
  tab.click("Add a storm")
  tab.reload()
  expect tab.is_visible("Show Storm 7") and not tab.is_visible(warning)
  expect from_menu(tab) == text
}

test "there's no offer on a first visit, or after a good save" {
  tab = open_tab("/")
  for _ in 0..2 {
    tab.click("Plan")
    expect tab.is_visible("Save as a file") and not tab.is_visible(offer)
    tab.press("escape")
    tab.click("Add a storm")
    tab.reload()
  }
}

test "the latest of many is on offer before and after each change, exactly as it was" {
  set_time_limit(3m)
  tab = open_tab("/")

  // One comes twice, and there are enough that their numbers don't sort as text.
  odd: List<Text> = ["again", "", "again", "\u{FEFF} two\r\nlines\n", "null", "❄️\u{0}🚜"]
  for text in odd + List.filled_by(6, number => "save {number}") {
    tab.store(:unsent, "plan", text)
    expect from_warning(tab) == text
    tab.click("Add a storm")
    expect from_menu(tab) == text
  }

  tab.reload()
  expect from_menu(tab) == "save 5"
}

test "it stays on offer wherever it was saved, and even if the next save fails" {
  set_time_limit(120s)
  tab = open_tab("/")
  tab.store(each(TabStorageArea.unsent, TabStorageArea.local), "plan", "damaged")
  tab.reload()
  expect from_warning(tab) == "damaged"
  tab.set_storage_full(each(false, true))
  tab.click("Add a storm")
  expect from_menu(tab) == "damaged"
  tab.set_storage_full(false)
  tab.click("Add a thaw")
  tab.reload()
  expect from_menu(tab) == "damaged"
}

test "the latest that an earlier version of the page left behind is on offer" {
  set_time_limit(120s)
  tab = open_tab("/")
  tab.click("Add a storm")
  oldest_first = [
    (TabStorageArea.local, "plan.unread"),
    (TabStorageArea.local, "plan.unread.2"),
    (TabStorageArea.local, "plan"),
    (TabStorageArea.unsent, "plan.unread"),
    (TabStorageArea.unsent, "plan.unread.2"),
  ]
  for number, (area, key) in oldest_first {
    tab.store(area, key, "save {number}")
    tab.reload()
    expect from_menu(tab) == "save {number}"
  }
}

test "a tab offers what another tab has set aside" {
  (mine, theirs) = (open_tab("/"), open_tab("/"))
  theirs.store(:unsent, "plan", "damaged")
  theirs.click("Add a storm")
  expect from_menu(mine) == "damaged"
}

test "a tab that slept through the damage neither loses it nor gives an older one" {
  tab = open_tab("/")
  tab.store(:unsent, "plan", "first", is_heard: false)
  tab.click("Add a storm")
  expect from_menu(tab) == "first"
  tab.store(:unsent, "plan", "second", is_heard: false)
  expect from_menu(tab) == "second"
}

test "a damaged save is reported" {
  tab = open_tab("/")
  tab.store(each(TabStorageArea.unsent, TabStorageArea.local), "plan", "nonsense")
  tab.reload()
  expect tab.is_visible(warning)
}
