// Follows what other tabs save.
import storage
import ./keeper
import ./session

// Reading a desk takes a while, which could hold up the tab that's being peeled. The first reading
// is left to startup.stet.
fn catch_up_if_visible() {
  if not session.has_board or not Window.is_visible() { return }
  session.load_newer_desk()
  keeper.read_album()
}

live other_boards = storage.watch(keeper.board_key, on.outside_change: catch_up_if_visible())
live other_albums = storage.watch(keeper.album_key, on.outside_change: catch_up_if_visible())

task catch_up_on_returning {
  loop {
    await Window.wait_for(["visibilitychange"])
    catch_up_if_visible()
  }
}
