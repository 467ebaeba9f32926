// Reading a tab's tables, and filling in its forms.
import test_tabs { BrowserTab, css }
import server/scenarios { wait }

// The cut sheet's rows, with a bar between cells.
pub fn sheet_rows(tab: BrowserTab) -> List<Text> {
  cells = tab.texts(css(".sheet-table tbody td"))
  cells.chunks(tab.count(css(".sheet-table thead th"))).map(row => row.join(" | "))
}

pub fn board_rows(tab: BrowserTab) -> List<Text> {
  tab.texts(css("tbody td")).chunks(7).map(row => row.join(" | "))
}

// The labels of the drawing's sections that have this class.
pub fn drawn(tab: BrowserTab, class: Str) -> List<Text> {
  names: List<Text> = ["Shoulder", "Strip loin", "Tenderloin"]
  names.filter(name => tab.count(css("rect.{class}[aria-label='{name}']")) > 0)
}

pub fn charges(tab: BrowserTab) -> List<Text> {
  tab.texts(css(".charges tbody td")).chunks(2).map(row => row.join(" | "))
}

pub fn payment_rows(tab: BrowserTab) -> List<Text> {
  tab.texts(css(".payments tbody td")).chunks(2).map(row => row.join(" | "))
}

pub fn balance(tab: BrowserTab) -> Text { tab.texts(css(".balance")).join(" and ") }

// Those that a page shows once it has caught up.
pub fn notices(tab: BrowserTab) -> List<Text> {
  wait(5s)
  tab.texts(css(".alert"))
}

pub fn enter_weight(tab: BrowserTab, line: Str, pounds: Str, packages: Str) {
  tab.type("Pounds of {line}", pounds)
  tab.type("Packages of {line}", packages)
}

pub fn record(tab: BrowserTab, amount: Str, memo: Str = "") {
  tab.type("Amount ($)", amount)
  tab.type("Memo", memo)
  tab.click("Record")
}

pub const hanging_field = "Hanging weight (lb)"
pub const beef_field = "Beef per hanging pound ($)"

// Opens "Correct the side" on a butcher's tab, and types in these fields.
pub fn start_correction(tab: BrowserTab, typed: [(Str, Str)]) {
  for target in ["More", "Correct the side…"] { tab.click(target) }
  for (field, figure) in typed { tab.type(field, figure) }
}

pub fn correct(tab: BrowserTab, field: Str, figure: Str) {
  start_correction(tab, [(field, figure)])
  tab.click("Save")
}

// The test is run twice. The other change either overtakes the press, or shows a moment before it.
pub fn press_just_after(tab: BrowserTab, button: Str, other_change: fn()) {
  is_overtaken = each(true, false)
  if is_overtaken {
    tab.set_network(:late_request(2s))
    tab.click(button)
  }

  other_change()
  wait(15s)
  if not is_overtaken { tab.click(button) }
}

pub fn says_it_has_changed(tab: BrowserTab) -> Bool {
  tab.has_text(css("body"), "has changed since")
}
