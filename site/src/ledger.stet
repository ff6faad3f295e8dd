// The row of leaves at the top of the page, which names each one as it's found.
import widgets/toasts
import ./rules/leaves { Leaf }
import ./rules/progress
import ./session

live oldest_found = Leaf.all.last_where(leaf => progress.is_found(session.desk.board, leaf))
live is_sun_uncovered = progress.is_sun_uncovered(session.desk.board)
live ringed_layers = session.desk.specks.ringed_layers

// What a board opens with, or comes back with, isn't news.
task announce_leaves {
  restart on session.desks_laid

  loop {
    known = @oldest_found
    await until @oldest_found != known
    if @oldest_found is some(leaf) { toasts.show("You’ve found the {leaf.title.lower_ascii()}.") }
  }
}

task announce_sun {
  restart on session.desks_laid

  if @is_sun_uncovered { return }
  await until @is_sun_uncovered
  toasts.show("After all those centuries, the sun is awake.", duration: 12s)
}

task explain_rings {
  restart on session.desks_laid

  loop {
    known = @ringed_layers.size
    await until @ringed_layers.size > known
    for layer in @ringed_layers[known..] {
      title = Leaf.all[layer].title.lower_ascii()
      toasts.show("Blue rings mark the last specks of the {title}. Scrape them up.", duration: 12s)
    }
  }
}

pub view Ledger() {
  <ol aria-label="Pages, from the newest to the oldest">
    for leaf in Leaf.all { <Entry leaf={leaf}/> }
  </ol>
}

view Entry(leaf: Leaf) {
  live is_found = progress.is_found(session.desk.board, leaf)
  live percent = progress.percent_of(session.desk.board, leaf)

  <li class.is-found={@is_found}>
    if @is_found {
      <span class="swatch" style.border-color={leaf.color}>
        <span
          style.background-color={leaf.color}
          style.height="{if leaf == :gilded_board { 100 } else { 100 - @percent }}%"
        ></span>
      </span>
      <span class="title">{leaf.title}</span>
      <span class="share">
        "{@percent}%"
        <span class="verb">
          if leaf == :gilded_board { " bare" } else { " peeled" }
        </span>
      </span>
    } else {
      <span class="swatch" role="img" aria-label="Not found yet">"?"</span>
    }
  </li>
}
