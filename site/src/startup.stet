// Opens the page on the saved board, or on the one that its address asks for.
import router
import widgets/dialog
import ./keeper
import ./notices
import ./session

// An address that ends in ?board=7 asks for board 7.
fn seed_in_address() -> u32? { u32.of(try (try router.query("board")).to_int()) }

task open_page {
  await keeper.wait_for_recovery()
  if not keeper.read_album() {
    notices.warn("Your album couldn’t be read, so it begins again from this board.")
  }

  if session.load_newer_desk() {
    keeper.keep_album(session.desk)
  } else {
    if keeper.has_saved_board() {
      notices.warn("Your saved board couldn’t be read, so this is a new one.")
    }

    session.begin(seed_in_address() else session.random_seed())
  }

  wanted = seed_in_address() else return
  is_accepted = wanted != session.desk.paste.seed and await may_replace_with(wanted)

  // Another tab may have begun it while the question stood.
  if is_accepted and wanted != session.desk.paste.seed { session.begin(wanted) }

  // A reload would otherwise ask for that board again.
  await until session.desk.paste.seed != wanted
  router.replace("/")
}

fn may_replace_with(seed: u32) -> Bool {
  await dialog.confirm(
    "Begin board {seed}?",
    detail: "Your saved board will be cleared away, with all of its scraps.",
    accept: "Begin",
    decline: "Keep peeling",
  )
}
