import test_tabs { BrowserTab, css, open_tab, role }

with test_tabs

const offer = "Download the unreadable plan"
const warning = "The plan that this browser saved can’t be read, so this is the example."

fn download_by(tab: BrowserTab, target: Str) -> Text {
  earlier = tab.downloads().size
  tab.click(target)
  tab.downloads()[earlier].text()
}

fn from_warning(tab: BrowserTab) -> Text { download_by(tab, css(".alert button", text: offer)) }

fn from_menu(tab: BrowserTab) -> Text {
  tab.click("Plan")
  download_by(tab, role(:menuitem, offer))
}

test "a save that can't be read can be downloaded, even after a change and a reload" {
  text = `{"name": "Érable Ct", "map": [`
  tab = open_tab("/")
  tab.store(:unsent, "plan", text)
  tab.reload()
  expect tab.is_visible(warning) and tab.value("Neighborhood") == "Alder Court"
  expect from_warning(tab) == text
  tab.click("Add a storm")
  tab.reload()
  expect tab.is_visible("Show Storm 7") and not tab.is_visible(warning)
  expect from_menu(tab) == text
}

test "there's no offer on a first visit, or after a good save" {
  tab = open_tab("/")
  for _ in 0..2 {
    tab.click("Plan")
    expect tab.is_visible("Save as a file") and not tab.is_visible(offer)
    tab.press("escape")
    tab.click("Add a storm")
    tab.reload()
  }
}
