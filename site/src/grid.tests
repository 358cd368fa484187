import test_tabs { css, open_tab }
import ./page_helpers { as_the_sample, results }

with test_tabs

test "each load shows on just the legs that it rides" {
  tab = open_tab("/")
  expect tab.texts(css(".load:nth-child(1) .ride")) == ["150", "150", "150", "150"]
  expect tab.texts(css(".load:nth-child(3) .ride")) == ["190", "", "", ""]
  expect tab.texts(css(".load:nth-child(8) .ride")) == ["", "", "180", "180"]
}

test "every takeoff and landing has its place, its weight and its balance point" {
  tab = open_tab("/")
  expect tab.texts(css("th.phase small")).join(" ")
    == "Bethel Akiachak Akiachak Tuluksak Tuluksak Kalskag Kalskag Bethel"
  expect tab.texts(css(".total-weight .phase")).join(" ")
    == "3,456 3,414 3,334 3,280 3,055 2,971 2,706 2,610"
  expect tab.texts(css(".balance-point .phase")).join(" ")
    == "46.62 46.83 46.65 46.93 48.62 49.15 42.84 43.31"
  expect tab.texts(css(".phase span.out")) == ["49.15"]
  expect results(tab) == as_the_sample
}

test "the aircraft's own weight and its limits are beside the totals" {
  tab = open_tab("/")
  expect tab.texts(css(".empty-weight .leg")) == ["2,050", "2,050", "2,050", "2,050"]
  expect tab.is_visible("lb, at most 3,600 at takeoff and 3,500 at landing")
}
