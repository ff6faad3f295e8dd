// Paints a creature in its roundel, over whatever the page has there.
import browser
import ../rules/creatures { Creature }
import ../rules/grid
import ../rules/leaves { Leaf }
import ../rules/roundel { Roundel }
import ../rules/vector { Vector }
import ./brush { Brush, gold, ivory }
import ./creatures/of_almanac
import ./creatures/of_geometry
import ./creatures/of_herbal
import ./creatures/of_labyrinth
import ./creatures/of_sea_chart
import ./creatures/of_star_atlas
import ./pen { Pen, circle, set_ink, stroke_circle }

// The rim's outer side is the edge of the roundel's cells.
const outer = F64(roundel.radius) * grid.cell_size
const inner = outer - 5.0

pub fn paint(pen: Pen, painted: Roundel) {
  (middle, leaf) = (grid.center_of(painted.middle), painted.creature.leaf())
  brush = Brush { pen, ink: if leaf == :star_atlas { "#0b1230" } else { leaf.ink } }
  pen.save()
  pen.translate(middle.x, middle.y)
  brush.dots(ground_of(leaf), outer, [(0.0, 0.0)])
  pen.save()
  circle(pen, Vector {}, inner)
  pen.clip()
  paint_creature(brush, painted.creature)
  pen.restore()
  paint_rim(brush, if leaf is :star_atlas | :labyrinth { "#7c2410" } else { leaf.accent })
  pen.restore()
}

table ground_of(leaf: Leaf) -> Str {
  :sea_chart  => "#dbe8d6"
  :star_atlas => "#141d45"
  else        => "#f6ebca"
}

fn paint_rim(brush: Brush, color: Str) {
  for (tint, width) in [(brush.ink, outer - inner), (gold, 3.8), (color, 2.0)] {
    set_ink(brush.pen, tint, width)
    stroke_circle(brush.pen, Vector {}, (inner + outer) / 2.0)
  }

  brush.around(0.0, 0.0, 40, () => brush.dots(ivory, 0.65, [((inner + outer) / 2.0, 0.0)]))
}

fn paint_creature(brush: Brush, creature: Creature) {
  match creature {
    :snail => of_herbal.snail(brush)
    :bee => of_herbal.bee(brush)
    :whale => of_sea_chart.whale(brush)
    :crab => of_sea_chart.crab(brush)
    :cockerel => of_almanac.cockerel(brush)
    :hare => of_almanac.hare(brush)
    :owl => of_star_atlas.owl(brush)
    :swan => of_star_atlas.swan(brush)
    :spider => of_geometry.spider(brush)
    :tortoise => of_geometry.tortoise(brush)
    :minotaur => of_labyrinth.minotaur(brush)
    :serpent => of_labyrinth.serpent(brush)
  }
}
