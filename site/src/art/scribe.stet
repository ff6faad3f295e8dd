// Writes in an invented language. Its words recur, as a real language's do.
import browser
import math { pi, tau }
import ../rules/dice { Dice }
import ../rules/leaves { Leaf }
import ../rules/vector { Area, Vector, at, toward }
import ./alphabet { Hand, Letter }
import ./pen { Pen, add_line }

// A round space that the writing flows past, for a figure to go in.
pub data Clearing { center: Vector, radius: F64 }

// Each word is a list of places in `letters`.
pub type Scribe {
  pub readonly pen: Pen,
  pub readonly leaf: Leaf,
  pub dice: Dice,
  hand: Hand,
  letters: List<Letter>,
  words: List<List<Int>>,
}

pub fn Scribe.new(pen: Pen, leaf: Leaf, hand: Hand, take dice: Dice) -> Scribe {
  letters = List.filled_by(24, _ => alphabet.invent_letter(hand, edit dice))
  words = List.filled_by(90, _ => List.filled_by(2 + dice.below(4), _ => dice.below(24)))
  Scribe { pen, leaf, dice, hand, letters, words }
}

// Fills an area with paragraphs, each of which opens in the second color.
pub fn Scribe.fill(edit self, area: Area, size: F64, clearings: [Clearing]) {
  var y = area.low.y + size * 1.5, is_opening = true
  while y < area.high.y {
    is_closing = not is_opening and @dice.chance(0.17)
    right = area.high.x
      - if is_closing { @dice.between(0.2, 0.5) * (area.high.x - area.low.x) } else { 0.0 }
    @write_line(at(area.low.x, y), right, size, clearings, is_opening)
    is_opening = is_closing
    y += size * 2.55
  }
}

fn Scribe.write_line(
  edit self,
  start: Vector,
  right: F64,
  size: F64,
  clearings: [Clearing],
  is_opening: Bool,
) {
  var place = start, color = if is_opening { @leaf.accent } else { @leaf.ink }
  while place.x < right - size {
    room = room_at(place - at(0.0, size / 2.0), right, clearings)
    if room < size * 2.0 {
      place.x += 3.0
      continue
    }

    var word = @pick_word()
    while word.size > 1 and @width_of(word) * size > room { word.truncate(word.size - 1) }
    @write(word, place, at(size, 0.0), color)
    place.x += (@width_of(word) + 0.75) * size
    color = if @dice.chance(0.04) { @leaf.accent } else { @leaf.ink }
  }
}

// How far a line can run from `place` before it meets a clearing or the margin.
fn room_at(place: Vector, right: F64, clearings: [Clearing]) -> F64 {
  var end = right
  for clearing in clearings {
    squared = clearing.radius.powi(2) - (place.y - clearing.center.y).powi(2)
    if squared > 0.0 and place.x < clearing.center.x + squared.sqrt() {
      end = min(end, clearing.center.x - squared.sqrt())
    }
  }

  max(end - place.x, 0.0)
}

// Writes a few words, centered on a point.
pub fn Scribe.label(
  edit self,
  middle: Vector,
  size: F64,
  color: Str,
  count: Size = 1,
  angle: F64 = 0.0,
) {
  words = List.filled_by(count, _ => @pick_word())
  along = toward(angle) * size
  var place = middle
    - along * (words.sum(word => @width_of(word) + 0.75) - 0.75) / 2.0
    + along.rightward() / 2.0
  for word in words {
    @write(word, place, along, color)
    place += along * (@width_of(word) + 0.75)
  }
}

// Writes one letter, centered on a point.
pub fn Scribe.initial(edit self, middle: Vector, size: F64, color: Str, angle: F64 = 0.0) {
  (letter, along) = (@dice.below(@letters.size), toward(angle) * size)
  @write(
    [letter],
    middle - (along * @letters[letter].width - along.rightward()) / 2.0,
    along,
    color,
  )
}

// Writes all the way round a circle.
pub fn Scribe.ring(edit self, center: Vector, radius: F64, size: F64, color: Str) {
  var angle = 0.0
  loop {
    for letter in @pick_word() {
      sweep = @letters[letter].width * size / radius
      if angle + sweep > tau { return }
      along = toward(angle + (sweep + pi) / 2.0) * size
      @write([letter], center + toward(angle) * radius, along, color)
      angle += sweep
    }

    angle += 0.75 * size / radius
  }
}

// The first words in the list are the commonest.
fn Scribe.pick_word(edit self) -> List<Int> { @words[@dice.below(1 + @dice.below(@words.size))] }

fn Scribe.width_of(self, word: [Int]) -> F64 { word.sum(letter => @letters[letter].width) }

// `along` is the line's direction, and is as long as a letter is high.
fn Scribe.write(edit self, word: [Int], start: Vector, along: Vector, color: Str) {
  @pen.begin_path()
  var place = start
  for letter in word {
    origin = place + @dice.jitter(0.035 * along.length())
    for stroke in @letters[letter].strokes {
      add_line(@pen, stroke.map(point => {
        origin + along * (point.x - @hand.slant * point.y) + along.rightward() * point.y
      }))
    }

    place += along * @letters[letter].width
  }

  // The path is already laid down, so this transform only flattens the pen into a broad nib.
  @pen.save()
  @pen.rotate(along.angle() - 0.65)
  @pen.scale(@hand.nib_width, @hand.nib_thickness)
  @pen.line_width = along.length()
  @pen.global_alpha = @dice.between(0.72, 0.96)
  @pen.stroke_style = color
  @pen.stroke()
  @pen.restore()
}

const sample = Clearing { center: at(100.0, 50.0), radius: 25.0 }

expect room_at(at(10.0, 65.0), 300.0, [sample]) == 70.0
expect room_at(at(110.0, 65.0), 300.0, [sample]) == 0.0
expect room_at(at(120.0, 65.0), 300.0, [sample]) == 180.0
expect room_at(at(10.0, 80.0), 300.0, [sample]) == 290.0
