// How the tests of several panels read the page.
import test_tabs { BrowserTab, css }

pub fn cents_in(text: Str) -> Int {
  digits = text.bytes.filter(it => it.is_digit()).utf8_lossy().to_int() else panic("no amount")
  if text.starts_with("−") { -digits } else { digits }
}

// The row of a reason, to click or to read.
pub fn reason(title: Str) -> Text { css(".reasons summary", showing: title) }

pub fn copy_lines(tab: BrowserTab) -> List<Text> {
  tab.click("Copy this answer")
  (tab.copied() else "").lines().map(line => Text(line))
}
