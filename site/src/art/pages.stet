// Paints each leaf whole, as it was before anyone picked at it.
import browser
import ../rules/dice { Dice }
import ../rules/leaves { Leaf }
import ../rules/paste { Paste }
import ./parchment
import ./pen { Pen, blank_sheet }

// There's a picture for each layer, and then one for the board beneath them.
pub fn paint_all(paste: Paste) -> List<Pen> { Leaf.all.map(leaf => paint(leaf, paste)) }

fn paint(leaf: Leaf, paste: Paste) -> Pen {
  pen = blank_sheet()
  var dice = Dice(paste.seed, Int(leaf))
  parchment.prepare(pen, leaf.color, edit dice)
  parchment.age(pen, leaf.color, edit dice)
  if Int(leaf) > 0 { parchment.stain(pen, paste, Int(leaf) - 1) }
  pen
}
