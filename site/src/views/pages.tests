// Helpers for the page's tests.
import json
import test_tabs { BrowserTab, open_tab }
import ../rules/record { Record }

pub fn open_with(record: Record) -> BrowserTab {
  tab = open_tab("/")
  tab.store(:unsent, "record", json.encode(record))
  tab.reload()
  tab
}
