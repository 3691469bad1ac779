// The clerk can hold two corners, which settles how the deed is turned.
import test_tabs { BrowserTab, css, open_tab }
import ./page_helpers { banner }

with test_tabs

fn held_in(tab: BrowserTab) -> List<Text> {
  tab.texts(css(".corners li:has([aria-pressed=true]) .pair"))
}

const saved_calls = `[{"azimuth":7200,"length":120000},{"azimuth":324000,"length":120000},`
  + `{"azimuth":655200,"length":120000},{"azimuth":972000,"length":120000}]`

// The page wrote this while only one corner could be held.
const saved_with_one_hold = `{"stet_version":2,"lot":{"stet_version":2,"name":"",`
  + `"deed":{"text":"N 120\nE 120\nS 120\nW 120","standard":1000},`
  + `"survey":{"text":"N 2 E 120\nE 120\nS 2 W 120\nW 120","standard":10000},`
  + `"held":{"deed":1,"survey":1},`
  + `"building":{"width":40,"depth":30,"line":0,"along":42.1,"inward":45,"skew":0,"placed_on":`
  + saved_calls
  + `},"required":{"front":25.00,"side":10.00,"rear":30.00},"marks":{"made_on":`
  + saved_calls
  + `,"kinds":["side","rear","side","front"]}},`
  + `"last_typed":[["front",25.00],["side",10.00],["rear",30.00]]}`

test "a lot that was saved with one corner held opens as it did" {
  tab = open_tab("/")
  tab.store(:local, "lot", saved_with_one_hold)
  tab.reload()
  expect held_in(tab) == ["B and 2"]
  expect tab.texts(css(".north-finding"))
    == ["Both use the same north. The deed's line D–A runs the way of 4–1, and corner B is on 2."]
  expect banner(tab) == [
    "Meets the required distances",
    "The building is 39.44 ft from the deed's rear line B–C, where 30.00 ft is needed. It's "
      + "39.44 ft from the survey's rear line 2–3, where 30.00 ft is needed.",
  ]
}
