// Paints each leaf whole, as it was before anyone picked at it.
import browser
import ../rules/dice { Dice }
import ../rules/leaves { Leaf }
import ../rules/paste { Paste }
import ../rules/camera { Area }
import ../rules/vector { at }
import ./alphabet { Hand }
import ./leaves/almanac
import ./leaves/herbal
import ./leaves/sea_chart
import ./parchment
import ./pen { Pen, blank_sheet }
import ./scribe { Scribe }

// There's a picture for each layer, and then one for the board beneath them.
pub fn paint_all(paste: Paste) -> List<Pen> { Leaf.all.map(leaf => paint(leaf, paste)) }

fn paint(leaf: Leaf, paste: Paste) -> Pen {
  pen = blank_sheet()
  var dice = Dice(paste.seed, Int(leaf))
  parchment.prepare(pen, leaf.color, edit dice)
  var scribe = Scribe(pen, leaf, hand_of(leaf), dice)
  match leaf {
    :herbal => herbal.paint(edit scribe)
    :sea_chart => sea_chart.paint(edit scribe)
    :almanac => almanac.paint(edit scribe)
    else => scribe.fill(Area { low: at(40.0, 36.0), high: at(720.0, 510.0) }, 9.0, [])
  }

  parchment.age(pen, leaf.color, edit dice)
  if Int(leaf) > 0 { parchment.stain(pen, paste, Int(leaf) - 1) }
  pen
}

table hand_of(leaf: Leaf) -> Hand {
  :herbal                      => :looped
  :sea_chart                   => :round
  :almanac                     => :black
  :star_atlas or :gilded_board => :hanging
  :geometry                    => :runic
  :labyrinth                   => :wedged
}
