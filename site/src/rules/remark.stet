// What the line under the board says about the latest thing that happened.
pub table Remark | text: Str {
  welcome        | "Try the loose corner. Peel a roundel off whole to rescue its creature."
  ready          | "Scrape up an edge and pull. Damp pages come away in wider strips."
  scraping       | "Scrape across the page, and your nail will catch an edge or dig one up."
  tapping        | "Let go to pick the speck off."
  pulling        | "Pull slowly for a long strip, and lean to one side to steer it."
  too_quick      | "Too quick! The paste held, and the sheet tore."
  stubborn       | "The paste is stubborn there. Soak it with the sponge."
  hanging        | "That flap is still attached. Take hold of it again to go on."
  freed          | "It came free. Pick up any scrap to see where it came from."
  studying       | "Smoothed flat, it fits the hole that’s marked in gold."
  sponging       | "Rub until the page darkens, then peel it before it dries."
}
