import json
import test_tabs { BrowserTab, css, open_blank_tab }
import ./rules/claim_file { ClaimFile }
import ./rules/fixtures { small_outline }

pub fn open_claim(file: ClaimFile) -> BrowserTab {
  tab = open_blank_tab()
  tab.resize(1440, 900)
  tab.store(:local, "claim", json.encode(file))
  tab.visit("/")
  tab
}

// Opens the claim that's worked out by hand in rules/fixtures.tests.
pub fn open_small_claim() -> BrowserTab { open_claim(ClaimFile(small_outline())) }

pub fn summary(tab: BrowserTab) -> Text { tab.texts(css(".summary strong")).join(" ") }

pub fn to_be_paid(tab: BrowserTab) -> Text { tab.texts(css(".summary .payable strong")).join("") }
