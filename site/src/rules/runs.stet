// Packs a value for each spot of a page, of which long stretches are the same.
import ./grid { spot_count }

// A value, and how many spots in a row have it.
pub type Run<T> = (T, RunLength)
pub type RunLength = Int where 1 <= it <= spot_count

pub spec fn cells_of<T: Copy>(runs: [Run<T>]) -> [T] {
  runs.flat_map(run => range_list(0, run.1).map(_ => run.0))
}

pub fn runs_of<T: Copy + Equal>(cells: [T]) -> List<Run<T>> {
  claim cells_of(result) == cells

  var runs = List<Run<T>>(), start = 0
  for end in 1..=cells.size {
    invariant 0 <= start < end and cells_of(runs) == cells[..start]
    invariant every spot in start..min(end, cells.size) { cells[spot] == cells[start] }

    if end < cells.size and cells[end] == cells[start] { continue }
    runs.push((cells[start], end - start))
    start = end
  }

  runs
}

// Ask this before expanding what was saved, since a short text could stand for a great many cells.
pub fn fill_a_page<T: Copy>(runs: [Run<T>]) -> Bool {
  claim result == (cells_of(runs).size == spot_count)

  runs.sum(run => Int(run.1)) == spot_count
}

pub fn expanded<T: Copy + Equal>(runs: [Run<T>]) -> List<T> {
  claim result == cells_of(runs)

  var cells = List<T>()
  for (value, length) in runs { cells.grow_by(length, value) }
  cells
}
