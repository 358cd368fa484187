import test_tabs { open_tab }

with test_tabs

test "the sample aircraft is marked as fictional" {
  expect open_tab("/").is_visible("Fictional aircraft · not for flight")
}
