import test_tabs { BrowserTab, open_tab }

// Places the example's features by their keys, where "3" is Business. They're dealt in this order:
// locations, payroll, sign-on, auto-scheduling, swaps, texts, phone, clock, approvals, audit, costs
// and API.
pub fn open_and_place(keys: Str) -> BrowserTab {
  tab = open_tab("/")
  for key in keys.chars { tab.press("{key}") }
  tab
}
