import ../helpers/play { press_at }
import ../helpers/samples { laptop }
import ./camera
import ./desk { Desk }

// Where each point of a scrap's edge is drawn.
fn drawn_edge(desk: Desk, scrap: Scrap) -> List<Vector> {
  (pose, joints) = (scrap.pose, scrap.pose.joints)
  outline.of_piece(desk.board, scrap.piece).flat_map(it => it).map(point => {
    (along, aside) = (pose.anchor.ahead(point), pose.anchor.aside(point))
    next = joints.find_where(joint => joint.along > along) else panic("the bands reach the edge")
    (first, second) = (joints[next - 1], joints[next])
    share = (along - first.along) / (second.along - first.along)
    pose.seen_at(first, aside) * (1.0 - share) + pose.seen_at(second, aside) * share
  })
}

// The board's frame is 19 wide, and its thickness shows as 9 more at the bottom.
fn is_on_board(point: Vector) -> Bool { -19.0 <= point.x <= 779.0 and -19.0 <= point.y <= 568.0 }

fn is_clear(desk: Desk, in_view: Area) -> Bool {
  (low, high) = (in_view.low, in_view.high)
  desk.scraps.flat_map(scrap => drawn_edge(desk, scrap)).all(point => {
    low.x < point.x < high.x and low.y < point.y < high.y and not is_on_board(point)
  })
}

fn resize(edit desk: Desk, width: F64, height: F64) -> Area {
  in_view = camera.fitted_to(width, height).in_view
  desk.fit_to(in_view)
  desk.advance(30.0)
  in_view
}

test "all of every scrap rests in view and off the board" (seed: u32, width: u8, height: u8) {
  set_time_limit(2m)
  var desk = play.worn_desk(seed, 22)
  expect desk.is_still() and is_clear(desk, laptop.in_view)
  for size in [at(360.0, 740.0), at(740.0, 360.0), at(F64(width), F64(height)) * 12.0] {
    in_view = resize(edit desk, size.x, size.y)
    expect desk.is_still() and is_clear(desk, in_view)
  }
}

test "on a laptop, hardly any scrap has to shrivel" {
  scraps = [u32(1), 2, 3, 4, 5].flat_map(seed => play.worn_desk(seed, 22).scraps)
  expect scraps.size > 80 and scraps.count(scrap => scrap.lie.scale < 1.0) <= 5
}

test "a scrap of most of a page shrivels to fit, and has its full size when it's picked up" {
  var desk = Desk(2)
  desk.choose_tool(:sponge)
  for x in 0..=760 by 20 {
    for y in 0..=540 by 20 { play.drag_through(edit desk, [at(F64(x), F64(y))], 1.0) }
  }

  desk.choose_tool(:fingers)
  play.drag_through(edit desk, [at(-5.0, 270.0), at(1700.0, 270.0)], 10.0)

  // A window of this shape leaves the least room for scraps.
  in_view = resize(edit desk, 830.0, 1112.0)
  [scrap] = copy desk.scraps else panic("there's one scrap")
  expect desk.board.peeled_count(0) > 20_000 and scrap.lie.scale < 1.0 and is_clear(desk, in_view)

  // A point of it is found where it's seen, so it can be picked up there.
  middle = scrap.pose.anchor.middle + scrap.pose.anchor.heading.rightward() * 100.0
  seen = scrap.pose.landing_of(middle)
  expect scrap.pose.origins_of(seen).any(origin => origin.distance_to(middle) < 1e-6)
  press_at(edit desk, seen)
  desk.point_at(scrap.pose.anchor.middle)
  desk.advance(30.0)
  hole = outline.of_piece(desk.board, 0).flat_map(it => it)
  for i, point in drawn_edge(desk, desk.scraps[0]) { expect point.distance_to(hole[i]) < 0.01 }
}

// Tears off eight small scraps, and lays them evenly along the top or the bottom of an upright
// phone.
fn desk_with_row(y: F64) -> Desk {
  var desk = Desk(2)
  _ = resize(edit desk, 390.0, 800.0)
  for i in 0..8 {
    x = 65.0 + 90.0 * F64(i)
    play.flick(edit desk, at(x, -5.0), at(x, 2000.0))
    desk.advance(30.0)
    move_scrap(edit desk, i, at(x, y))
  }

  expect desk.scraps.size == 8
  desk
}

fn move_scrap(edit desk: Desk, index: Size, to: Vector) {
  piece = desk.scraps[index].piece
  play.flick(edit desk, desk.scraps[index].lie.position, to)
  desk.advance(30.0)
  expect desk.scraps.last()?.piece == piece
}

fn is_where_it_was(scrap: Scrap, before: Scrap) -> Bool {
  scrap.piece == before.piece
    and scrap.lie.position == before.lie.position
    and scrap.lie.scale == before.lie.scale
    and toward(scrap.lie.angle).distance_to(toward(before.lie.angle)) < 1e-9
}

test "a row of scraps stays spread out when a phone is turned, and goes back when that does" {
  y = each(-170.0, 700.0)
  var desk = desk_with_row(y)
  row = copy desk.scraps
  for i, scrap in row {
    expect scrap.lie.position.distance_to(at(65.0 + 90.0 * F64(i), y)) < 2.0
  }

  in_view = resize(edit desk, 800.0, 390.0)
  places = desk.scraps.map(scrap => scrap.lie.position)
  expect is_clear(desk, in_view) and places.all(place => (place.x < 0.0) == (y < 0.0))
  for i in 1..8 { expect 50.0 < places[i].y - places[i - 1].y < 90.0 }

  move_scrap(edit desk, 7, at(if y < 0.0 { 1000.0 } else { -200.0 }, 270.0))
  _ = resize(edit desk, 390.0, 800.0)
  for i, before in row[..7] { expect is_where_it_was(desk.scraps[i], before) }
  expect (desk.scraps[7].lie.position.y < 0.0) != (y < 0.0)
}

test "a row of scraps is spread along a side in any window" (width: u8, height: u8) {
  var desk = desk_with_row(-170.0)
  in_view = resize(edit desk, 320.0 + 12.0 * F64(width), 320.0 + 8.0 * F64(height))
  places = desk.scraps.map(scrap => scrap.lie.position)
  is_above = places.all(place => place.y < 0.0)
  expect is_clear(desk, in_view) and (is_above or places.all(place => place.x < 0.0))
  for i in 1..8 {
    step = places[i] - places[i - 1]
    expect (if is_above { step.x } else { step.y }) > 50.0
  }
}

test "scraps go back to where they lay at every earlier size" (seed: u32, sizes: [(u8, u8); 3]) {
  set_time_limit(2m)
  var desk = play.worn_desk(seed, 10), visits = [(at(1280.0, 780.0), copy desk.scraps)].list()
  for (width, height) in sizes {
    size = at(F64(width), F64(height)) * 8.0 + 320.0
    _ = resize(edit desk, size.x, size.y)
    visits.push((size, desk.scraps))
  }

  for (size, scraps) in visits {
    _ = resize(edit desk, size.x, size.y)
    for i, before in scraps { expect is_where_it_was(desk.scraps[i], before) }
  }
}
