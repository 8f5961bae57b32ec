import test_tabs { BrowserTab, css }

pub fn text_of(tab: BrowserTab, selector: Str) -> Text { tab.texts(css(selector)).join(" | ") }

pub fn count_parcels(tab: BrowserTab, parcels: Int) {
  for _ in 0..parcels { tab.click("Belongs") }
}
