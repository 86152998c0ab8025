// How the tests of several panels read the page.
import test_tabs { BrowserTab, css }

pub fn cents_in(text: Str) -> Int {
  digits = text.bytes.filter(it => it.is_digit()).utf8_lossy().to_int() else panic("no amount")
  if text.starts_with("−") { -digits } else { digits }
}

// The row of a reason, to click or to read.
pub fn reason(title: Str) -> Text { css(".reasons summary", showing: title) }

pub fn copy_lines(tab: BrowserTab) -> List<Text> {
  tab.click("Copy this answer")
  (tab.copied() else "").lines().map(line => Text(line))
}

// Each row of the table of charges, with its cells side by side. The bar's cell has no text.
pub fn charge_rows(tab: BrowserTab) -> List<Text> {
  cells = tab.texts(css(".charges td")).filter(it => not it.is_empty())
  cells.chunks(6).map(row => row.join(" | "))
}

// The first line is the heading.
pub fn download_lines(tab: BrowserTab) -> List<Text> {
  tab.click("Download all as CSV")
  (tab.downloads().last()?.text() else "").lines().map(line => Text(line))
}

pub fn sum_of_shares(rows: [Text]) -> Int { rows.sum(row => cents_in(row.cut_last(',').1 else "")) }
