// Every notice is shown from here, so that they keep the order that things happened in.
import widgets/toasts
import ./rules/chronicle { News }
import ./rules/leaves { Leaf }
import ./session

// A toast past this many replaces the oldest, which one tug could do before that had been seen.
const most_at_once = 3
const least_showing = 2s

// When each of the latest few was shown.
var shown_at = List<MonotonicTime>()

// Which desk's chronicle is being followed, and how many of its entries have been dealt with.
var desk_number = 0
var told_count = 0

task follow_chronicle {
  restart on session.desks_laid, session.desk.chronicle.entries.size

  tell_news()
}

// What a board opens with, or comes back with, isn't news.
fn tell_news() {
  entries = session.desk.chronicle.entries
  if @desk_number == session.desks_laid {
    for news in entries[@told_count..] { announce(news) }
  }

  @desk_number = session.desks_laid
  @told_count = entries.size
}

fn announce(news: News) {
  match news {
    :found(leaf) => show("You’ve found the {leaf.title.lower_ascii()}.")
    :sun_woke => show("After all those centuries, the sun is awake.", duration: 12s)
    :torn(creature) => show("The {creature.title.lower_ascii()} is torn.")
    :rescued(creature) => show("You’ve rescued the {creature.title.lower_ascii()}.", kind: :success)
    :ringed(layer) => {
      title = Leaf.all[layer].title.lower_ascii()
      show(
        "Blue rings mark the last specks of the {title}. Tap a ring to pick its speck off.",
        duration: 12s,
      )
    }
  }
}

// A flick may have made news in the same moment, before it came to be saved.
pub fn warn(text: Str) {
  tell_news()
  show(text, kind: :warning)
}

action show(text: Text, kind: toasts.Kind = :info, duration: Duration = 5s) {
  queue if running

  if @shown_at.size == most_at_once {
    shown_for = Clock.monotonic() - @shown_at.remove(0)
    if shown_for < least_showing { await sleep(least_showing - shown_for) }
  }

  @shown_at.push(Clock.monotonic())
  toasts.show(text, kind: kind, duration: duration)
}

pub view Notices() { <toasts.ToastList/> }
