import ../helpers/play
import ../helpers/samples
import ./dice { Dice }
import ./opening
import ./scrap { Scrap }
import ./vector { at, toward }

const laptop = samples.laptop.in_view

fn reloaded(desk: Desk, in_view: Area = laptop) -> Desk {
  desk_from(text_of(desk), in_view) else panic("a desk's own save can be read")
}

// Where a scrap's corners would be seen, to a millionth of a unit.
fn look_of(scrap: Scrap) -> List<Text> {
  [at(0.0, 0.0), at(760.0, 0.0), at(0.0, 540.0)].map(corner => {
    seen = scrap.pose.landing_of(corner)
    "{scrap.piece} {seen.x.to_fixed(6)} {seen.y.to_fixed(6)}"
  })
}

fn expect_alike(back: Desk, left: Desk) {
  expect back.board.holes == left.board.holes and back.paste == left.paste
  expect back.board.pieces.map(it => (it.layer, it.is_torn_away, it.spots.sorted()))
    == left.board.pieces.map(it => (it.layer, it.is_torn_away, it.spots.sorted()))
  expect back.flaps.map(flap => flap.pose()) == left.flaps.map(flap => flap.pose())
  expect back.scraps.map(look_of) == left.scraps.map(look_of)
  expect back.specks.ringed_layers == left.specks.ringed_layers
  expect back.is_still() and text_of(back) == text_of(left)
}

test "a board comes back as it was left, and peels on as that one does" (seed: u32) {
  set_time_limit(2m)
  var left = play.worn_desk(seed, 8), back = reloaded(left), dice = Dice(seed, 5)
  expect_alike(back, left)

  // Each flap is pulled on from where it hangs, and then a new strip is begun.
  starts = left.flaps.map(flap => flap.fold.middle + flap.fold.heading * 6.0) + [at(-5.0, 270.0)]
  for start in starts {
    path = [start, start + toward(dice.between(0.0, 6.3)) * 200.0, at(380.0, 270.0) * 2.0 - start]
    play.drag_through(edit left, path, 30.0)
    play.drag_through(edit back, path, 30.0)
    left.advance(30.0)
    back.advance(30.0)
  }

  expect_alike(back, left)
}

test "a board that's saved wet and still moving comes back as it would have settled" {
  var left = opening.picked_at(2)
  play.sponge_through(edit left, [at(0.0, 271.0), at(400.0, 271.0)], 20.0)
  play.drag_through(edit left, [at(0.0, 271.0), at(1500.0, 271.0)], 40.0)
  play.drag_through(edit left, [at(400.0, -5.0), at(400.0, 200.0), at(420.0, 80.0)], 20.0)
  expect not left.paste.damp.is_dry
  expect left.flaps.any(it => not it.is_at_rest()) and left.scraps.any(it => not it.is_at_rest())
  back = reloaded(left)
  left.advance(30.0)
  expect_alike(back, left)
}

test "in another window, the scraps come back where a resize would have put them" {
  phone = samples.phone.in_view
  var left = play.worn_desk(3, 10), back = reloaded(left, phone)
  for in_view in [phone, laptop] {
    left.fit_to(in_view)
    left.advance(30.0)
    expect_alike(back, left)
    back.fit_to(laptop)
    back.advance(30.0)
  }
}

// It has two scraps, which are pieces 0 and 1, and the flap of piece 2.
fn first_save() -> Save {
  json.try_decode<Save>(text_of(opening.picked_at(2))) else panic("it was just written")
}

fn is_refused(change: fn(edit Save)) -> Bool {
  var save = first_save()
  change(edit save)
  desk_from(json.encode(save), laptop) is none
}

test "a save that has been cut short is refused" {
  text = json.encode(first_save())
  expect desk_from(text, laptop) is not none
  expect desk_from(text[..each(0, text.size / 2, text.size - 1)], laptop) is none
}

test "a save with a cell torn away under a stuck one is refused" {
  // The sea chart's scrap gets the cell to the left of one of its rows, or else the herbal does
  // too.
  is_covered = each(true, false)
  expect is_covered == is_refused(save => {
    var holes = save.holes.map(layer => expanded(layer))
    spot = holes[1].find(1) else panic("the sea chart has a hole")
    var above = spot - grid.columns
    while holes[0][above] is not none {
      holes[1][above] = 1
      above -= grid.columns
    }

    holes[1][above] = 1
    if not is_covered { holes[0][above] = 0 }
    save.holes = holes.map(layer => runs_of(layer))
  })
}

test "a save whose scraps or flaps don't go with its holes is refused" {
  expect is_refused(save => save.scraps[0].piece = 1)
  expect is_refused(save => save.scraps[0].piece = 2)
  expect is_refused(save => save.scraps[0].piece = 3)
  expect is_refused(save => save.scraps.truncate(1))
  expect is_refused(save => save.scraps[0].heading = at(0.0, 0.0))
  expect is_refused(save => save.flaps.clear())
  expect is_refused(save => save.flaps.push(save.flaps[0]))
  expect is_refused(save => save.piece_layers[1] = 0)
  expect is_refused(save => save.holes[5].push((none, 1)))
  expect is_refused(save => save.holes.truncate(5))
}

test "a save whose flap or place makes no sense is refused" {
  (right, wrong) = each(
    (`"front":[`, `"front":[50000,`),
    (`"layer":0`, `"layer":1`),
    (`"middle":{"x":`, `"middle":{"x":999`),
    (`"half_width":`, `"half_width":-`),
    (`"half_width":`, `"half_width":999`),
    (`"length":`, `"length":-`),
    (`"along":`, `"along":9`),
  )
  text = json.encode(first_save())
  expect text.contains(right) and desk_from(text.replace(right, wrong), laptop) is none
}

test "a save with any number changed is refused, or can be peeled on" (seed: u32) {
  set_time_limit(2m)
  text = json.encode(first_save())
  var dice = Dice(seed, 0)

  // Most of the text is holes, so the rest is tried more than its share.
  from = if dice.chance(0.2) { 0 } else { text.find_bytes(`"flaps"`) else panic("it has flaps") }
  var index = from + dice.below(text.size - from)
  while not text[index].is_digit() { index = (index + 1) % text.size }
  wrong = ["", "0", "7", "-1", "99999", "1e300", "9007199254740993"][dice.below(7)]
  var desk = desk_from("{text[..index]}{wrong}{text[index + 1..]}", laptop) else return
  play.drag_through(edit desk, [at(150.0, 100.0), at(900.0, 500.0)], 40.0)
  desk.advance(30.0)
  expect_alike(reloaded(desk), desk)
}
