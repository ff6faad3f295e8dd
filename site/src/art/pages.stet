// Paints each leaf whole, as it was before anyone picked at it.
import browser
import ../rules/dice { Dice }
import ../rules/leaves { Leaf }
import ../rules/paste { Paste }
import ../rules/roundel
import ./alphabet { Hand }
import ./leaves/almanac
import ./leaves/geometry
import ./leaves/gilded_board
import ./leaves/herbal
import ./leaves/labyrinth
import ./leaves/sea_chart
import ./leaves/star_atlas
import ./parchment
import ./pen { Pen, blank_sheet }
import ./roundels
import ./scribe { Scribe }

// There's a picture for each layer, and then one for the board beneath them.
pub fn paint_all(paste: Paste) -> List<Pen> { Leaf.all.map(leaf => paint(leaf, paste)) }

pub fn paint(leaf: Leaf, paste: Paste) -> Pen {
  pen = blank_sheet()
  var dice = Dice(paste.seed, Int(leaf))
  parchment.prepare(pen, leaf.color, edit dice)
  var scribe = Scribe(pen, leaf, hand_of(leaf), dice)
  match leaf {
    :herbal => herbal.paint(edit scribe)
    :sea_chart => sea_chart.paint(edit scribe)
    :almanac => almanac.paint(edit scribe)
    :star_atlas => star_atlas.paint(edit scribe)
    :geometry => geometry.paint(edit scribe)
    :labyrinth => labyrinth.paint(edit scribe)
    :gilded_board => gilded_board.paint(edit scribe)
  }

  for painted in roundel.all_on(paste.seed) {
    if painted.creature.leaf() == leaf { roundels.paint(pen, painted) }
  }

  parchment.age(pen, leaf.color, edit dice)
  if Int(leaf) > 0 { parchment.stain(pen, paste, Int(leaf) - 1) }
  pen
}

table hand_of(leaf: Leaf) -> Hand {
  :herbal                      => :looped
  :sea_chart                   => :round
  :almanac                     => :black
  :star_atlas or :gilded_board => :hanging
  :geometry                    => :runic
  :labyrinth                   => :wedged
}
