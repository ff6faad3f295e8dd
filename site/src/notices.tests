import test_tabs { wait }
import ./helpers/tabs { flick, notices, open_desk, peel_band, soak_band }
import ./rules/vector { at }

with test_tabs

test "notices that come at once are each seen, in the order that things happened" {
  set_time_limit(5m)
  tab = open_desk()
  soak_band(tab)
  tab.set_frame_rate(1)
  for _ in 0..6 { peel_band(tab) }
  wait(1s)
  expect notices(tab)
    == ["You’ve found the star atlas.", "You’ve found the geometry.", "You’ve found the labyrinth."]
  wait(2s)
  expect notices(tab) == [
    "You’ve found the labyrinth.",
    "You’ve found the gilded board.",
    "After all those centuries, the sun is awake.",
  ]
}

test "a tearing comes before the warning that it couldn't be saved" {
  set_time_limit(2m)
  tab = open_desk()
  tab.set_storage_full(true)
  flick(tab, at(765.0, 190.0), at(-250.0, 190.0))
  wait(100ms)
  expect notices(tab)
    == ["The snail is torn.", "This browser won’t save your board, but you can go on peeling."]
}
