import test_tabs { css, open_tab }
import ./page_helpers { enter, read_all }

with test_tabs

// The sample's plots run from 33.585 to 50.563 inches, and from 1,895 to 3,755 pounds.
test "each column plots its own point, against the limits in the papers" {
  tab = open_tab("/")
  expect tab.count(css(".column-plot .marker")) == 8
  first = ".plots td:nth-child(3)"
  expect tab.attribute(css("{first} .envelope"), "points")
    == "5.3,46.6 16.6,19.1 31.7,5.3 58.1,5.3 58.1,19.1 58.1,46.6 58.1,58.7 5.3,58.7"
  expect tab.attribute(css("{first} .marker"), "transform") == "translate(49.1 10.3) scale(0.7)"
  expect tab.attribute(css("{first} .weight-limit"), "y1") == "5.3"
  expect tab.attribute(css(".plots td:nth-child(4) .weight-limit"), "y1") == "8.8"
  expect tab.attribute(css(".plots [data-verdict=failing]"), "transform")
    == "translate(58.7 27) scale(0.7)"
}

test "an aft limit that changes with weight is drawn that way" {
  tab = open_tab("/")
  tab.click("Aircraft")
  enter(tab, "Aft limit in row 2", "47")
  enter(tab, "Aft limit in row 3", "45")
  tab.click("The day")
  expect tab.attribute(css(".plots td:nth-child(3) .envelope"), "points")
    == "5.3,46.6 16.6,19.1 31.7,5.3 43,5.3 50.6,19.1 58.1,46.6 58.1,58.7 5.3,58.7"
}

test "the legend marks just the landing, when only that is out of limits" {
  expect read_all(open_tab("/"), ".legend [data-verdict=failing] dt") == "Landing"
}

test "a leg with a missing weight has no points" {
  tab = open_tab("/")
  enter(tab, "Weight of Mail sacks", "")
  expect tab.count(css(".column-plot .marker")) == 6
}

test "the large chart's rules are at the figures that label them" {
  tab = open_tab("/")
  labels = tab.texts(css(".chart text"))
  expect labels[2] == "45 in" and labels[6] == "3,000 lb"
  expect tab.attribute(css(".chart > line:nth-of-type(3)"), "x1") == "201.7"
  expect tab.attribute(css(".chart > line:nth-of-type(7)"), "y1") == "97.4"
}
