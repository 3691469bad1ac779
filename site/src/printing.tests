import test_tabs { css, open_tab, wait }
import ./page_helpers { drawn, open_with_calls }
import ./rules/sample_lots { plain_lot }

with test_tabs

// No test can see the dialog itself. But the browser sends beforeprint as it opens one, and that's
// what puts the plan back and dates the printout.
test "Print opens the browser's print dialog" {
  tab = open_tab("/")
  tab.click("Before turning")
  wait(1s)
  expect tab.attribute("Aligned", "aria-pressed") == "false"
  tab.click("Print")
  expect tab.attribute("Aligned", "aria-pressed") == "true"
}

test "the printout has the date that it was printed on, though the page was opened earlier" {
  tab = open_tab("/")
  wait(24h)
  tab.set_printing(true)
  expect tab.has_text(css(".sign-off"), "Printed on March 2, 2027.")
}

test "the printout has the findings, the calls and what was accepted, but no controls" {
  tab = open_tab("/")
  tab.click("Accept deed explanation 1")
  tab.click("Print")
  expect not tab.is_visible(css(".sign-off"))

  tab.set_printing(true)
  for part in [
    ".verdict", "#drawing", ".strip-list", ".kinds", ".clearances", ".accepted", ".sign-off",
  ] {
    expect tab.is_visible(css(part))
  }

  expect tab.is_visible(css(".north-finding")) and tab.texts(css(".closure")).size == 2

  expect tab.has_text(css(".caveat"), "rest on a correction to the deed")
  expect tab.texts(css(".printed-name")) == ["14 Orchard Lane"]
  expect tab.has_text(css(".deed .as-entered"), "thence S 84°15' E 192.3 feet to an iron pipe;")
  expect tab.texts(css(".standard .print-only")) == ["1 in 1,000", "1 in 10,000"]
  expect tab.texts(css(".kinds li")) == ["Front: 15.00 ft", "Side: 15.00 ft", "Rear: 15.00 ft"]
  expect not tab.is_visible(css("button, input, select, textarea"))
}

test "the whole plan is printed, aligned, however it was being looked at" {
  tab = open_tab("/")
  tab.click("Accept deed explanation 1")
  aligned = drawn(tab, ".outline.deed polyline")
  tab.click("Before turning")
  tab.click("Zoom in")
  wait(1s)
  expect drawn(tab, ".outline.deed polyline") != aligned

  tab.set_printing(true)
  expect drawn(tab, ".outline.deed polyline") == aligned and tab.count(css(".strip")) == 2
  (drawing, plan) = (tab.bounding_box(css("#drawing")), tab.bounding_box(css(".plan")))
  expect drawing.width <= plan.width and tab.attribute(css("#drawing"), "style") == "--zoom: 1;"
}

// A letter-size sheet has room for about 740 by 980 pixels.
test "a lot of six lines has its findings and the place to sign on one sheet" {
  tab = open_tab("/")
  tab.click("Accept deed explanation 1")
  if each(false, true) {
    tab.click("Hold corner A on 5")
    tab.click("Hold corner C on 1")
  }

  tab.resize(740, 980)
  tab.set_printing(true)
  (top, foot) = (tab.bounding_box(css(".masthead")), tab.bounding_box(css(".sign-off")))
  expect foot.y + foot.height - top.y <= 980.0
}

test "a gap is printed, and an explanation that wasn't accepted says so" {
  tab = open_tab("/")
  tab.set_printing(true)
  expect tab.texts(css(".gap.failing text")) == ["Deed gap 62.97 ft"]
  expect tab.texts(css(".explanation .badge")) == ["Not accepted"]
    and tab.count(css(".caveat")) == 0
}

test "the printout says which description was corrected" {
  tab = open_with_calls(plain_lot, "N 150\nE 100\nS 105\nW 100")
  tab.click("Accept survey explanation 1")
  tab.set_printing(true)
  expect tab.texts(css(".caveat"))
    == ["These findings rest on a correction to the survey, which is set out below."]
}
