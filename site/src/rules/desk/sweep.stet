// Turns flaps into scraps, and sweeps a scrap off a full desk to make room for each.
part of desk

// Past this many, the smallest scrap is swept off the desk.
const most_scraps = 60

// Each hanging flap that's no longer joined to its page goes to rest on the desk.
fn Desk.drop_free_flaps(edit self) {
  claim identical(@board.holes, old @board.holes)

  for index in reverse 0..@hanging_count() {
    if @flaps[index].strip.is_free(@board) {
      @tear_away(index)
      @scraps[@scraps.size - 1].put_down(@in_view)
    }
  }
}

fn Desk.tear_away(edit self, index: Size) {
  claim @just_freed == old @just_freed + [old @flaps[index].strip.piece]

  // No scrap is swept away while a smaller one stays, other than those that have just come free.
  claim every gone in old @scraps {
    @scraps.any(kept => kept.piece == gone.piece) or every other in old @scraps {
      size_of(gone, @board) <= size_of(other, @board)
        or (old @just_freed.has(other.piece) and not old @just_freed.has(gone.piece))
    }
  }

  if @scraps.size == most_scraps {
    _ = @scraps.remove(first_to_go(@scraps, @just_freed, @board))
  }

  flap = @flaps.remove(index)
  @board.tear_away(flap.strip.piece)
  @scraps.push(Scrap(@board, flap))
  @just_freed.push(flap.strip.piece)
}

// It's the smallest, and of equals the first. One that's `spared` only goes if they all are.
fn first_to_go(scraps: [Scrap], spared: [Size], board: Board) -> Size {
  claim result < scraps.size
  claim every place, other in scraps {
    (gone, is_spared) = (scraps[result], spared.has(other.piece))
    if spared.has(gone.piece) != is_spared {
      is_spared
    } else if place < result {
      size_of(gone, board) < size_of(other, board)
    } else {
      size_of(gone, board) <= size_of(other, board)
    }
  }

  place = scraps.find_min_by(it => (spared.has(it.piece), board.pieces[it.piece].spots.size))
  place else panic("there are scraps")
}

spec fn size_of(scrap: Scrap, board: Board) -> Int { board.pieces[scrap.piece].spots.size }
