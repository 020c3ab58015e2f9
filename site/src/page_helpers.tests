import json
import test_tabs { BrowserTab, css, open_blank_tab }
import ./helpers { small_plan }
import ./plan { Plan }

pub fn open_plan(plan: Plan) -> BrowserTab {
  tab = open_blank_tab()
  tab.store(:local, "plan", json.encode(plan))
  tab.visit("/")
  tab
}

// Pile A holds 20 units and pile B holds 40, and each is nearest for two of the four paved cells.
// The first storm leaves 20 and 28, and the thaw 10 and 14. The second storm fills A with its fifth
// inch and B with its ninth, so its last three inches, or 12 units, are hauled.
pub fn open_lane() -> BrowserTab {
  open_plan(small_plan(["o====oo"], [:storm(12), :thaw(50), :storm(12)]))
}

pub fn text_of(tab: BrowserTab, selector: Str) -> Text { tab.texts(css(selector)).join(" | ") }

pub fn path_of(tab: BrowserTab, selector: Str) -> Text? {
  tab.attribute(css(".map {selector}"), "d")
}
