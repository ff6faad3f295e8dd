// What a tug sweeps off a full desk. These are on board 2, where a desk unit is a pixel.
import ./desk { Desk }
import ./play
import ./roundel { Lifted, desk_with }
import ./specks { block }
import ./tap { scrap_sizes_on }
import ./vector { at }

// Columns 200 to 379 of the herbal's first 240 rows are gone, as 60 scraps of 720 cells.
pub fn desk_of_sixty() -> Desk {
  desk_with(List.filled_by(60, i => Lifted { spots: block(200, 4 * i, 180, 720) }))
}

test "a flap that a flick cuts loose outlasts the strip that it goes on to free" {
  var desk = desk_of_sixty()
  play.flick(edit desk, at(0.0, 60.0), at(40.0, 60.0))
  expect desk.flaps.size == 1 and desk.board.pieces[60].spots.size == 270
  play.flick(edit desk, at(20.0, -5.0), at(20.0, 670.0))
  expect scrap_sizes_on(desk) == [270] + List.filled(58, 720) + [1691]
}
