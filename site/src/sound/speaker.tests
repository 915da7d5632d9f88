import test_tabs { becomes_true, css }
import ../helpers { open_quartet }

test "a real browser takes the sound, even when one playing cuts off another" with test_tabs {
  set_time_limit(120s)
  tab = open_quartet()
  tab.click("Hear the score")
  tab.click("Hear the score")
  expect becomes_true(1s, () => tab.count(css(".playhead")) == 1)
  tab.click("Bar 2")
  expect tab.count(css(".playhead")) == 0
}
