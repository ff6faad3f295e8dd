// Announces what happens to the board.
import widgets/toasts
import ./rules/chronicle { News }
import ./rules/leaves { Leaf }
import ./session

// A toast past this many replaces the oldest, which one tug could do before that had been seen.
const most_at_once = 3
const least_showing = 2s

// When each of the latest few was shown.
var shown_at = List<MonotonicTime>()

// What a board opens with, or comes back with, isn't news.
task follow_chronicle {
  restart on session.desks_laid

  loop {
    known = session.desk.chronicle.entries.size
    await until session.desk.chronicle.entries.size > known
    for news in session.desk.chronicle.entries[known..] { announce(news) }
  }
}

action announce(news: News) {
  queue if running

  if @shown_at.size == most_at_once {
    shown_for = Clock.monotonic() - @shown_at.remove(0)
    if shown_for < least_showing { await sleep(least_showing - shown_for) }
  }

  @shown_at.push(Clock.monotonic())
  match news {
    :found(leaf) => toasts.show("You’ve found the {leaf.title.lower_ascii()}.")
    :sun_woke => toasts.show("After all those centuries, the sun is awake.", duration: 12s)
    :torn(creature) => toasts.show("The {creature.title.lower_ascii()} is torn.")
    :rescued(creature) =>
      toasts.show("You’ve rescued the {creature.title.lower_ascii()}.", kind: :success)
    :ringed(layer) => {
      title = Leaf.all[layer].title.lower_ascii()
      toasts.show("Blue rings mark the last specks of the {title}. Scrape them up.", duration: 12s)
    }
  }
}

pub view Notices() { <toasts.ToastList/> }
