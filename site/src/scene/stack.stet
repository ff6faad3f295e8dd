// The picture of what's still stuck to the board. It's kept from frame to frame, and only painted
// again where cells have come up.
import browser
import ../art/pen { Pen, blank_sheet, cast_shadow, draw_sheet, path_of }
import ../rules/board { Board }
import ../rules/grid { Layer, board_height, board_width, cell_size, layer_count }
import ../rules/outline { Region }

// A cell's shadow and frayed edge spread this many cells past it.
const fringe = 14

// `painted` is how many cells each piece had at the last painting.
pub type Stack { pub readonly picture: Pen, painted: List<Size> }

pub fn Stack.new(board: Board, pages: [Pen]) -> Stack {
  picture = blank_sheet()
  paint(picture, board, pages, outline.whole_board.grown(16))
  Stack { picture, painted: board.pieces.map(piece => piece.spots.size) }
}

pub fn Stack.catch_up(edit self, board: Board, pages: [Pen]) {
  for number, piece in board.pieces {
    if number == @painted.size { @painted.push(0) }
    if piece.spots.size > @painted[number] {
      changed = outline.region_of(piece.spots[@painted[number]..])
      paint(@picture, board, pages, changed.grown(fringe))
      @painted[number] = piece.spots.size
    }
  }
}

fn paint(pen: Pen, board: Board, pages: [Pen], region: Region) {
  (x, y) = (F64(region.left) * cell_size, F64(region.top) * cell_size)
  (width, height) = (F64(region.right) * cell_size - x, F64(region.bottom) * cell_size - y)
  pen.save()
  pen.begin_path()
  pen.rect(x, y, width, height)
  pen.clip()
  pen.clear_rect(x, y, width, height)
  paint_backing(pen, pages[layer_count])
  for layer in reverse 0..layer_count {
    // This looks further than it paints, so the straight sides where it stops looking never show.
    loops = outline.of_page(board, layer, region.grown(fringe))
    if not loops.is_empty() { paint_layer(pen, path_of(loops), pages[layer]) }
  }

  pen.restore()
}

fn paint_backing(pen: Pen, picture: Pen) {
  pen.save()
  pen.begin_path()
  pen.round_rect(-19, -19, board_width + 38.0, board_height + 47.0, 7)
  pen.fill_style = "#220a0b"
  pen.fill()
  pen.begin_path()
  pen.round_rect(-19, -19, board_width + 38.0, board_height + 38.0, 7)
  pen.clip()
  draw_sheet(pen, picture)
  pen.stroke_style = "rgb(255 200 150 / 0.2)"
  pen.line_width = 3
  pen.stroke()
  pen.restore()
}

fn paint_layer(pen: Pen, shape: Path2D, page: Pen) {
  pen.save()
  cast_shadow(pen, 0.55, 3.5, 1.6)
  pen.fill_style = "#d9c9a3"
  pen.fill(shape)
  pen.restore()
  paint_torn_sheet(pen, shape, page)
}

// Paints the part of a page that's inside a shape, with its pale core showing along the edge.
pub fn paint_torn_sheet(pen: Pen, shape: Path2D, page: Pen) {
  pen.save()
  pen.clip(shape)
  draw_sheet(pen, page)
  pen.line_join = :round
  pen.stroke_style = "rgb(250 241 218 / 0.8)"
  pen.line_width = 1.8
  pen.stroke(shape)

  // Parchment splits on a slant, so the core shows more on one side of a tear than the other.
  pen.translate(-0.9, 1.5)
  pen.stroke_style = "rgb(246 235 208 / 0.7)"
  pen.line_width = 3.2
  pen.stroke(shape)
  pen.restore()
}
