// What the page tests share.
import json
import test_tabs { BrowserTab, css, open_blank_tab }
import ./rules/helpers { outfit }
import ./rules/records { Entry }

// Opens the page on the small outfit, whose day 0 is 1 Jan and whose tags are 100 to 111.
pub fn open_outfit(entries: [Entry] = []) -> BrowserTab {
  tab = open_blank_tab()
  tab.store(:local, "season", json.encode(outfit(entries).records))
  tab.visit("/")
  tab
}

pub fn tags(tab: BrowserTab) -> Text { tab.texts(css(".tags .tag")).join(" ") }
