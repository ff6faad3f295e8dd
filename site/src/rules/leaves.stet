import ./grid

// The pages of the board from the top down, and then the gilded wood that they're pasted to.
pub table Leaf | title: Str     | color: Literal | ink: Literal | accent: Literal {
  herbal       | "Herbal"       | "#f0e4c4"      | "#4a2c16"    | "#a8331f"
  sea_chart    | "Sea chart"    | "#a9c6b8"      | "#173a40"    | "#a53a24"
  almanac      | "Almanac"      | "#e3bf7e"      | "#23160e"    | "#a9200f"
  star_atlas   | "Star atlas"   | "#1f2c57"      | "#c9d3ea"    | "#e8c264"
  geometry     | "Geometry"     | "#e6cdb9"      | "#352a33"    | "#2c5590"
  labyrinth    | "Labyrinth"    | "#b8653c"      | "#2a130b"    | "#f3dfb8"
  gilded_board | "Gilded board" | "#47121a"      | "#d9ab45"    | "#f8e08c"
}

expect Leaf.all.size == grid.layer_count + 1
