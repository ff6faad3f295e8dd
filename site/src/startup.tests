// Which board is begun.
import test_tabs { BrowserTab, TestColor, css, open_blank_tab, wait }
import ./helpers/colors { color_at, difference }
import ./helpers/tabs { notices, open_desk, saved_desk, shares }
import ./rules/vector { at }

with test_tabs

test "an address with a nonsense board number still gives a board" {
  set_time_limit(2m)
  tab = open_blank_tab()
  tab.visit("/?board=-3")
  expect tab.texts(css(".title")).size == 3
}

test "an address begins the lowest board, or the highest" {
  set_time_limit(2m)
  seed = each(u32(0), 4_294_967_295)
  tab = open_desk(address: "/?board={seed}")
  expect saved_desk(tab).paste.seed == seed and notices(tab).is_empty()
}

test "an address past the highest board, or with a fraction, begins one at random" {
  set_time_limit(2m)
  address = "/?board={each("4294967296", "7.5")}"
  (tab, other) = (open_desk(address: address), open_desk(address: address, browser: "another"))
  expect saved_desk(tab).paste.seed != saved_desk(other).paste.seed
  expect notices(tab).is_empty() and notices(other).is_empty()
}

// The colors along a line of the herbal's writing.
fn writing_on(tab: BrowserTab) -> List<TestColor> {
  List.filled_by(200, i => color_at(tab, at(100.0 + F64(i), 274.0)))
}

// The parchment's grain varies too, but only ink makes this much difference.
fn is_other_writing(first: [TestColor], second: [TestColor]) -> Bool {
  List.filled_by(first.size, i => difference(first[i], second[i])).count(gap => gap > 60) > 20
}

test "an address repeats its board, and another board has other writing and tears otherwise" {
  set_time_limit(2m)
  tab = open_desk()
  (writing, before) = (writing_on(tab), shares(tab))
  elsewhere = open_desk(browser: "another")
  expect writing_on(elsewhere) == writing and shares(elsewhere) == before

  tab.visit("/?board=3")
  tab.click("Begin")
  wait(200ms)
  expect is_other_writing(writing_on(tab), writing) and shares(tab) != before
}

test "a first visit and the button each begin a board that wasn't seen before" {
  set_time_limit(2m)
  tab = open_desk(address: "/")
  first = writing_on(tab)
  second = writing_on(open_desk(address: "/", browser: "another"))
  tab.click("New board")
  tab.click("Begin")
  wait(200ms)
  third = writing_on(tab)
  expect is_other_writing(first, second)
  expect is_other_writing(first, third) and is_other_writing(second, third)
}
