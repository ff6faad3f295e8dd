import test_tabs
import ./helpers/tabs { open_desk }

test "the sound stays off after a reload" with test_tabs {
  set_time_limit(2m)
  tab = open_desk()
  tab.click("Sound is on")
  tab.reload()
  tab.click("Sound is off")
  expect tab.is_visible("Sound is on")
}
