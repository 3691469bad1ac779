import test_tabs { css, open_tab }
import ./page_helpers { set }

with test_tabs

test "the plan has room, and no table is cut off, at any width" {
  tab = open_tab("/")
  tab.resize(each(360, 800, 1024, 1440), 800)
  tab.click("Accept deed explanation 1")
  tab.click("Mark 1–2 as front")
  tab.click("Mark the rest as sides")
  set(tab, "Side, ft", "100")
  expect tab.bounding_box(css("#drawing")).height >= 250.0
  for part in ["html", ".lines", ".strip-list .data-table", ".line-kinds", ".clearances"] {
    expect not tab.overflows_horizontally(css(part))
  }
}
