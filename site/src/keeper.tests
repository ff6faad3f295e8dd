// What the browser keeps from one visit to the next.
import test_tabs { BrowserTab, TestColor, css, wait }
import ./helpers/colors { color_at, is_marked, is_sea }
import ./helpers/measures { scrap_sizes_on }
import ./helpers/play { bare_desk }
import ./helpers/samples { Lifted, desk_of_sixty, desk_with, roundel_of, scrap_round }
import ./helpers/tabs {
  fates, flick, lay, lift_snail, notices, open_desk, places, point_at, pull, saved, saved_desk,
  shares,
}
import ./rules/save
import ./rules/vector { at }

with test_tabs

fn ledger(tab: BrowserTab) -> List<Text> { tab.texts(css("header li")) }

fn is_asking(tab: BrowserTab) -> Bool { tab.is_visible("Keep peeling") }

// Tears a strip from the left side, and drops it to the right of the board.
fn tear_strip(tab: BrowserTab, y: F64) {
  pull(tab, at(0.0, y), at(900.0, y), 8)
  tab.pointer_up()
}

// Some points of the board and of the desk to each side of it.
fn picture(tab: BrowserTab) -> List<TestColor> {
  List.filled_by(150, i => color_at(tab, at(F64(i % 15) * 76.0 - 160.0, F64(i / 15) * 54.0 + 20.0)))
}

fn half_peeled_desk(browser: Str) -> BrowserTab {
  tab = open_desk(browser: browser)
  tear_strip(tab, 271.0)
  tear_strip(tab, 370.0)
  pull(tab, at(760.0, 100.0), at(560.0, 100.0), 8)
  tab.pointer_up()
  wait(1s)
  pull(tab, at(900.0, 271.0), at(-130.0, 200.0), 4)
  tab.pointer_up()
  wait(2s)
  tab
}

test "the plain address brings the board back, and it peels on as it would have" {
  set_time_limit(5m)
  (tab, unbroken) = (half_peeled_desk("tab"), half_peeled_desk("another"))
  tab.visit("/")
  wait(100ms)
  expect ledger(tab) == ledger(unbroken) and notices(tab).is_empty()
  expect picture(tab) == picture(unbroken)

  for each_tab in [tab, unbroken] {
    pull(each_tab, at(-130.0, 200.0), at(-130.0, 200.0), 1)
    expect is_marked(each_tab, 80.0, 204.0)
    each_tab.pointer_up()
    before = ledger(each_tab)
    flick(each_tab, at(600.0, 100.0), at(300.0, 120.0))
    expect ledger(each_tab) != before
  }

  expect saved(tab) == saved(unbroken)
}

test "nothing is written during a pull, and it's saved however the hand comes to open" {
  set_time_limit(5m)
  tab = open_desk()
  before = saved(tab)
  pull(tab, at(0.0, 271.0), at(200.0, 271.0), 4)
  expect saved(tab) == before
  peeled = ledger(tab)
  match each("release", "tool", "resize", "hide", "leave") {
    "release" => tab.pointer_up()
    "tool" => tab.press("s")
    "resize" => {
      tab.resize(1200, 780)
      wait(100ms)
    }
    "hide" => tab.hide()
    else => tab.visit("/")
  }

  expect saved(tab) != before and ledger(open_desk()) == peeled
}

test "an address for another board asks first, and a new board outlasts the address" {
  set_time_limit(5m)
  tab = open_desk()
  tear_strip(tab, 271.0)
  board_2 = saved(tab)
  tab.reload()
  expect not is_asking(tab) and saved(tab) == board_2

  tab.visit("/?board=7")
  expect tab.is_visible("Begin board 7?")
  tab.click("Keep peeling")
  wait(100ms)
  expect is_sea(color_at(tab, at(60.0, 271.0))) and saved(tab) == board_2
  tab.reload()
  expect not is_asking(tab)

  tab.visit("/?board=7")
  tab.click("Begin")
  board_7 = saved(open_desk(address: "/?board=7", browser: "another"))
  expect saved(tab) == board_7 and not is_sea(color_at(tab, at(60.0, 271.0)))

  tab.click("New board")
  tab.click("Begin")
  wait(200ms)
  (new_board, look) = (saved(tab), picture(tab))
  tab.reload()
  wait(100ms)
  expect new_board != board_7 and saved(tab) == new_board
  expect not is_asking(tab) and picture(tab) == look
}

test "a save that can't be read is replaced by a new board, with a notice" {
  set_time_limit(5m)
  tab = open_desk()
  fresh = saved(tab)
  tear_strip(tab, 271.0)
  text = saved(tab)

  // In the second, the herbal is all stuck down again over the sea chart's hole.
  (start, rest) = text.cut_text(`"holes":[`)
  lower_layers = (rest else "").cut_text("]],").1 else panic("there are several layers")
  broken = each(Text(text[..text.size / 2]), "{start}\"holes\":[[[null,102600]],{lower_layers}")
  tab.store(:unsent, "board", broken, is_heard: false)
  tab.reload()
  expect notices(tab) == ["Your saved board couldn’t be read, so this is a new one."]
  expect saved(tab) == fresh
}

test "with the storage full, peeling goes on, and it says once that it can't save" {
  set_time_limit(5m)
  tab = open_desk()
  tab.set_storage_full(true)
  before = saved(tab)
  for y in [171.0, 271.0, 371.0] {
    earlier = ledger(tab)
    tear_strip(tab, y)
    expect ledger(tab)[0] != earlier[0]
    if y == 171.0 {
      expect notices(tab) == ["This browser won’t save your board, but you can go on peeling."]
      tab.click(css(".toast button"))
      wait(1s)
    }

    expect notices(tab).is_empty() and saved(tab) == before
  }

  tab.set_storage_full(false)
  flick(tab, at(-200.0, 0.0), at(-200.0, 0.0))
  expect ledger(open_desk()) == ledger(tab)
}

fn tear_by_flick(tab: BrowserTab, y: F64) { flick(tab, at(0.0, y), at(900.0, y)) }

test "if one tab couldn't save and another then does, the saved board wins" {
  set_time_limit(5m)
  (tab, other) = (open_desk(), open_desk(browser: "another"))
  tab.set_storage_full(true)
  for y in [171.0, 271.0] { tear_by_flick(tab, y) }
  tear_by_flick(other, 370.0)
  expect ledger(tab) != ledger(other)
  tab.set_storage_full(false)
  tab.store(:unsent, "board", saved(other))
  flick(tab, at(-200.0, 0.0), at(-200.0, 0.0))
  expect ledger(tab) == ledger(other) and saved(tab) == saved(other)
}

test "a second tab takes up the first's work, and the first never puts its own back" {
  set_time_limit(5m)
  (first, second, alone) = (open_desk(), open_desk(), open_desk(browser: "another"))
  second.hide()
  for tab in [first, alone] { tear_by_flick(tab, 271.0) }
  wait(2s)
  first.hide()
  second.show()
  wait(100ms)
  expect ledger(second) == ledger(alone) and is_sea(color_at(second, at(20.0, 271.0)))
  for tab in [second, alone] { tear_by_flick(tab, 370.0) }
  wait(2s)
  second.close()
  first.close()
  last = open_desk(address: "/")
  expect saved(last) == saved(alone) and picture(last) == picture(alone)
}

test "of two tabs that are peeled at once, the first to let go wins whole" {
  set_time_limit(5m)
  (tab, other) = (open_desk(), open_desk(browser: "another"))
  tear_by_flick(other, 370.0)

  // The other's save arrives in the middle of a pull, and a browser may be slow to say so.
  pull(tab, at(0.0, 171.0), at(200.0, 171.0), 4)
  tab.store(:unsent, "board", saved(other), is_heard: each(true, false))
  point_at(tab, at(300.0, 171.0))
  wait(200ms)
  tab.pointer_up()
  wait(2s)
  expect saved(tab) == saved(other) and ledger(tab) == ledger(other)
  expect picture(tab) == picture(other) and notices(tab).is_empty()
}

test "two tabs that are both in sight end up alike, with a new board too" {
  set_time_limit(5m)
  (first, second) = (open_desk(), open_desk())
  pull(first, at(0.0, 171.0), at(200.0, 171.0), 4)
  pull(second, at(0.0, 371.0), at(400.0, 371.0), 4)
  winner = ledger(second)
  second.pointer_up()
  first.pointer_up()
  wait(200ms)
  expect ledger(first) == winner and ledger(second) == winner

  second.press("s")
  first.click("New board")
  first.click("Begin")
  wait(200ms)
  expect second.attribute("Sponge", "aria-pressed") == "true"
  second.press("f")
  wait(100ms)
  expect ledger(second) != winner and picture(second) == picture(first)
  second.reload()
  expect not is_asking(second)
}

test "a tab that missed a save takes it up at a press, and outlasts one that can't be read" {
  set_time_limit(5m)
  (tab, other) = (open_desk(), open_desk(browser: "another"))
  tear_by_flick(other, 370.0)
  tab.store(:unsent, "board", saved(other), is_heard: false)
  for each_tab in [tab, other] { tear_by_flick(each_tab, 271.0) }
  expect saved(tab) == saved(other)

  tab.store(:unsent, "board", "nonsense")
  for each_tab in [tab, other] { tear_by_flick(each_tab, 171.0) }
  expect saved(tab) == saved(other)
}

test "a board that was peeled bare comes back with its scraps, and nothing is announced" {
  set_time_limit(5m)
  desk = bare_desk()
  expect desk.board.pieces.size > 200 and desk.scraps.size == 60
  tab = open_desk()
  lay(tab, desk)
  expect notices(tab).is_empty()
  tab.reload()
  point_at(tab, at(380.0, 0.0))
  wait(100ms)
  tab.screenshot("bare")
  expect shares(tab).map(share => Text(share[..4])) == List.filled(7, "100%")
  eye = color_at(tab, at(355.0, 256.0))
  expect eye.b > eye.r and notices(tab).is_empty()

  // This has the page write what it holds.
  tab.store(:unsent, "board", none)
  flick(tab, at(380.0, 270.0), at(380.0, 270.0))
  expect saved(tab) == save.text_of(desk)
}

// The names in the album's filled places.
fn kept(tab: BrowserTab) -> List<Text> {
  places(tab).filter(text => text.contains("cells")).map(text => Text(text.cut(' ').0))
}

// The snail's scrap is still in the hand.
fn carry_snail(tab: BrowserTab) {
  lift_snail(tab)
  point_at(tab, at(-250.0, 400.0))
  wait(300ms)
  expect fates(tab)[0] == "Snail: rescued"
}

fn rescue_snail(tab: BrowserTab) {
  carry_snail(tab)
  tab.pointer_up()
}

fn rescue_bee(tab: BrowserTab) {
  tab.press("s")
  for x in [328.0, 390.0] {
    pull(tab, at(x, 10.0), at(x, 130.0), 6)
    tab.pointer_up()
  }

  tab.press("f")
  pull(tab, at(359.0, -30.0), at(359.0, 260.0), 14)
  point_at(tab, at(1000.0, 670.0))
  tab.pointer_up()
  expect fates(tab)[1] == "Bee: rescued"
}

test "a full desk keeps both scraps of one flick, after a reload too" {
  set_time_limit(5m)
  tab = open_desk()
  lay(tab, desk_of_sixty(), is_heard: false)
  tab.visit("/")
  flick(tab, at(0.0, 60.0), at(40.0, 60.0))
  flick(tab, at(20.0, -5.0), at(20.0, 670.0))
  tab.reload()

  // This has the page write what it holds.
  tab.store(:unsent, "board", none)
  flick(tab, at(200.0, 500.0), at(200.0, 500.0))
  expect scrap_sizes_on(saved_desk(tab)) == [270] + List.filled(58, 720) + [1691]
}

test "the album keeps the neatest rescue from board to board" {
  set_time_limit(5m)
  tab = open_desk()
  for (seed, cell_count, shown) in [
    (2, 5000, "Snail 5,000 cells Board 2"),
    (3, 5000, "Snail 5,000 cells Board 2"),
    (4, 6000, "Snail 5,000 cells Board 2"),
    (5, 4999, "Snail 4,999 cells Board 5"),
  ] {
    desk = desk_with([scrap_round([:snail], u32(seed), cell_count)], seed: u32(seed))
    lay(tab, desk, is_heard: false)
    tab.visit("/")
    expect fates(tab)[0] == "Snail: rescued" and places(tab)[..2] == [shown, "Herbal"]
  }

  lay(tab, desk_with([scrap_round([:snail, :bee], 6, 20_000)], seed: 6), is_heard: false)
  tab.visit("/")
  expect places(tab)[..2] == ["Snail 4,999 cells Board 5", "Bee 20,000 cells Board 6"]
}

test "the album outlasts an unreadable board, and an unreadable album begins again from the board" {
  set_time_limit(5m)
  tab = open_desk()
  rescue_snail(tab)
  before = places(tab)
  tab.store(:unsent, "board", "nonsense", is_heard: false)
  tab.reload()
  expect fates(tab)[0] == "Snail: in sight" and places(tab) == before

  rescue_bee(tab)
  board = saved(tab)
  tab.store(:unsent, "album", "nonsense")
  expect kept(tab) == ["Snail", "Bee"]
  tab.reload()
  expect notices(tab) == ["Your album couldn’t be read, so it begins again from this board."]
  expect saved(tab) == board and kept(tab) == ["Bee"]
  tab.reload()
  expect notices(tab).is_empty() and kept(tab) == ["Bee"]
}

test "two tabs share their rescues, though one has missed the other's board" {
  set_time_limit(5m)
  (first, second) = (open_desk(), open_desk())
  second.hide()
  rescue_snail(first)
  first.click("New board")
  first.click("Begin")
  first.visit("/?board=2")
  first.click("Begin")
  wait(2s)
  second.show()
  expect kept(second) == ["Snail"]
  rescue_bee(second)
  wait(2s)
  expect kept(first) == ["Snail", "Bee"] and places(second) == places(first)
}

test "a save doesn't undo another tab's rescue that hasn't been heard of" {
  set_time_limit(5m)
  (tab, other) = (open_desk(), open_desk(browser: "another"))
  rescue_bee(other)
  carry_snail(tab)
  tab.store(:unsent, "album", other.stored(:unsent, "album"), is_heard: false)
  tab.pointer_up()
  tab.reload()
  expect kept(tab) == ["Snail", "Bee"]
}

test "a rescue that's dropped for another tab's pull adds nothing to the album" {
  set_time_limit(5m)
  (tab, other) = (open_desk(), open_desk(browser: "another"))
  tear_by_flick(other, 370.0)
  carry_snail(tab)
  tab.store(:unsent, "board", saved(other), is_heard: each(true, false))
  tab.pointer_up()
  expect fates(tab)[0] == "Snail: in sight" and kept(tab).is_empty()
  expect tab.stored(:unsent, "album") == other.stored(:unsent, "album")
}

test "if the browser won't save, the album lasts for the visit, and is saved once it can be" {
  set_time_limit(5m)
  tab = open_desk()
  tab.set_storage_full(true)
  rescue_snail(tab)
  tab.click("New board")
  tab.click("Begin")
  expect kept(tab) == ["Snail"] and notices(tab).count(text => text.contains("won’t save")) == 1
  tab.set_storage_full(false)
  flick(tab, at(-200.0, 0.0), at(-200.0, 0.0))
  expect kept(open_desk(address: "/")) == ["Snail"]
}

test "a board from before the creatures comes back, and its rescues are kept unannounced" {
  set_time_limit(5m)
  tab = open_desk()
  bee = roundel_of(:bee).spots
  halves = [bee[..486], bee[486..]].map(half => Lifted { spots: half.list() })
  old_desk = desk_with([scrap_round([:snail], 2, 3000)] + halves)
  tab.store(:unsent, "album", none, is_heard: false)
  lay(tab, old_desk, is_heard: false)
  tab.visit("/")
  wait(100ms)
  expect fates(tab)[..2] == ["Snail: rescued", "Bee: torn"] and notices(tab).is_empty()
  expect places(tab)[..2] == ["Snail 3,000 cells Board 2", "Herbal"]

  // This has the page write what it holds.
  tab.store(:unsent, "board", none)
  flick(tab, at(380.0, 400.0), at(380.0, 400.0))
  expect saved(tab) == save.text_of(old_desk)
}

test "a rescue that's still in the hand outlasts a new board" {
  set_time_limit(5m)
  tab = open_desk()
  carry_snail(tab)
  tab.press_in("New board", "enter")
  tab.press_in("Begin", "enter")
  tab.pointer_up()
  expect fates(tab)[0] == "Snail: in sight" and kept(tab) == ["Snail"]
}
