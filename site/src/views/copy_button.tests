import test_tabs { css }
import ../helpers { open_with, small_shot }

with test_tabs

test "each button says what it copied" {
  (label, notice) = each(
    ("Copy the settings", "The settings are copied."),
    ("Copy the square roots", "The square roots are copied."),
  )

  tab = open_with(small_shot())
  tab.click(label)
  expect tab.is_visible(notice) and tab.count(css(".toast")) == 1
}
