// What has happened to a board that's worth a notice, in the order that it happened.
import ./board { Board }
import ./creatures { Creature }
import ./grid { Layer }
import ./leaves { Leaf }
import ./progress
import ./roundel { Roundel }

pub type News = found(Leaf) | sun_woke | torn(Creature) | rescued(Creature) | ringed(Layer)

// Nothing is in it twice, so nothing is announced twice.
pub type Chronicle { pub readonly entries: List<News> }
  claim every later in 0..@entries.size {
    every earlier in 0..later { @entries[earlier] != @entries[later] }
  }

pub fn Chronicle.new() -> Chronicle { Chronicle { entries: [] } }

pub fn Chronicle.add(edit self, news: News) {
  if not @entries.has(news) { @entries.push(news) }
}

// One move of the hand may do several of these, and a strip does them in this order.
pub fn Chronicle.catch_up(edit self, board: Board, roundels: [Roundel]) {
  for leaf in Leaf.all {
    if progress.is_found(board, leaf) { @add(:found(leaf)) }
  }

  if not @entries.has(:sun_woke) and progress.is_sun_uncovered(board) { @add(:sun_woke) }
  fates = roundels.map(it => (it.creature, it.fate_on(board)))
  for (creature, fate) in fates {
    if fate == :torn { @add(:torn(creature)) }
  }

  for (creature, fate) in fates {
    if fate == :rescued { @add(:rescued(creature)) }
  }
}
