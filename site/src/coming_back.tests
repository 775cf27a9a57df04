// Coming back to a page whose sketch has been changed elsewhere. test/back_button.mjs has the
// browser's Back and Forward.
import test_tabs { css }
import ./playing { open_first_week, pin }

with test_tabs

test "a second tab shows the pins that were added in the first, and the other way round" {
  first = open_first_week()
  pin(first, 3.6, 2.7)
  second = open_first_week()
  pin(first, 2.0, 1.6)
  pin(first, 7.0, 1.2)
  expect second.count(css(".pin")) == 3
  pin(second, 5.0, 2.0)
  expect first.count(css(".pin")) == 4
}
