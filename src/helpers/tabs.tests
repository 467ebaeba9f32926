// Reading a tab's tables, and filling in its forms.
import test_tabs { BrowserTab, css }

// The cut sheet's rows, with a bar between cells.
pub fn sheet_rows(tab: BrowserTab) -> List<Text> {
  cells = tab.texts(css(".sheet-table tbody td"))
  cells.chunks(tab.count(css(".sheet-table thead th"))).map(row => row.join(" | "))
}

pub fn board_rows(tab: BrowserTab) -> List<Text> {
  tab.texts(css("tbody td")).chunks(7).map(row => row.join(" | "))
}

// The labels of the drawing's sections that have this class.
pub fn drawn(tab: BrowserTab, class: Str) -> List<Text> {
  names: List<Text> = ["Shoulder", "Strip loin", "Tenderloin"]
  names.filter(name => tab.count(css("rect.{class}[aria-label='{name}']")) > 0)
}

pub fn charges(tab: BrowserTab) -> List<Text> {
  tab.texts(css(".charges tbody td")).chunks(2).map(row => row.join(" | "))
}

pub fn payment_rows(tab: BrowserTab) -> List<Text> {
  tab.texts(css(".payments tbody td")).chunks(2).map(row => row.join(" | "))
}

pub fn balance(tab: BrowserTab) -> Text { tab.texts(css(".balance")).join(" and ") }

pub fn record(tab: BrowserTab, amount: Str, memo: Str = "") {
  tab.type("Amount ($)", amount)
  tab.type("Memo", memo)
  tab.click("Record")
}
