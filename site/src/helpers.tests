import test_tabs { BrowserTab, css }

pub fn load(tab: BrowserTab, weave: Str) {
  tab.click("Pattern book")
  tab.click(weave)
}

pub fn text_of(tab: BrowserTab, selector: Str) -> Text { tab.texts(css(selector)).join(" | ") }

pub fn is_on(tab: BrowserTab, label: Str) -> Bool { tab.attribute(label, "aria-pressed") == "true" }
