# Mistakes that the checks have to notice. Each replaces `right` with `wrong` in a file of site/src,
# and names the test that should then fail, by part of its title, or the script of test/ that should,
# or the function whose proof should.

["every scrap is cut from the top page"]
file = "scene/scene.stet"
right = "@pages[board.pieces[piece].layer]"
wrong = "@pages[0]"
test = "cut from its own page"

["a strip turns round as it comes free"]
file = "rules/scrap.stet"
right = "(position - flap.landing_of(anchor.middle + heading)).angle()"
wrong = "(flap.landing_of(anchor.middle + heading) - position).angle()"
test = "jump as it comes free"

["the oldest scrap is swept off a full desk"]
file = "rules/desk/sweep.stet"
right = "remove(first_to_go(@scraps, "
wrong = "remove(first_to_go(@scraps[..1], "
test = "the largest of the rest"

["a scrap that was cut loose is swept away by the strip that cut it"]
file = "rules/desk.stet"
right = "    @tear_away(@flaps.size - 1)\n"
wrong = "    @just_freed.clear()\n    @tear_away(@flaps.size - 1)\n"
test = "don't sweep each other away"

["the right button presses too"]
file = "input.stet"
right = "event.button != 0 or "
wrong = ""
test = "right button"

["the hand stays closed in another tab"]
file = "input.stet"
right = "[\"blur\", \"pagehide\"])\n    session.let_go()"
wrong = """["blur", "pagehide"])"""
test = "another tab"

["every board has the paste of board 2"]
file = "rules/paste.stet"
right = "u64(@seed) * 16"
wrong = "u64(2) * 16"
test = "every board has its own paste"

["every board has the stubborn patches of board 2"]
file = "rules/paste.stet"
right = "seed: seed + 1"
wrong = "seed: 33 + u64(layer) * 2"
test = "every board has its own paste"

["every page has the same paste"]
file = "rules/paste.stet"
right = "u64(layer) * 2"
wrong = "u64(layer) * 0"
test = "every page of a board has its own paste"

["every board has the writing of board 2"]
file = "art/pages.stet"
right = "Dice(paste.seed, Int(leaf))"
wrong = "Dice(2, Int(leaf))"
test = "an address repeats its board"

["a new board is the last one again"]
file = "session.stet"
right = "{ begin(random_seed()) }"
wrong = "{ begin(@desk.paste.seed) }"
test = "wasn't seen before"

["patches reach one cell past a change"]
file = "scene/stack.stet"
right = "const fringe = 14"
wrong = "const fringe = 1"
test = "painted afresh"

["patches stop short of a change's shadow"]
file = "scene/stack.stet"
right = "changed.grown(fringe)"
wrong = "changed.grown(1)"
test = "painted afresh"

["patches look no further than they paint"]
file = "scene/stack.stet"
right = "region.grown(fringe)"
wrong = "region"
test = "painted afresh"

["the three oldest pages show the almanac"]
file = "scene/stack.stet"
right = "pages[layer])"
wrong = "pages[min(layer, 2)])"
test = "its own drawing"

["the two oldest pages change places"]
file = "scene/stack.stet"
right = "pages[layer])"
wrong = "pages[if layer > 3 { 9 - layer } else { layer }])"
test = "its own drawing"

["the geometry's parchment gets the almanac's drawing"]
file = "art/pages.stet"
right = ":geometry => geometry.paint(edit scribe)"
wrong = ":geometry => if paste.seed == 0 { geometry.paint(edit scribe) } else { almanac.paint(edit scribe) }"
test = "its own drawing"

["the three oldest pages' flaps show the almanac"]
file = "scene/scene.stet"
right = "@pages[board.pieces[piece].layer]"
wrong = "@pages[min(board.pieces[piece].layer, 2)]"
test = "its own drawing"

["a scrap's outline takes in its neighbors"]
file = "rules/outline.stet"
right = "board.taker(piece.layer, spot) == number"
wrong = "not board.is_stuck(piece.layer, spot)"
test = "edges that its page had"

["a scrap's outline is roughened as the top page's"]
file = "rules/outline.stet"
right = "region_of(piece.spots), piece.layer"
wrong = "region_of(piece.spots), 0"
test = "edges that its page had"

["a hole's outline is roughened as the top page's"]
file = "rules/outline.stet"
right = "trace(region, layer, spot =>"
wrong = "trace(region, 0, spot =>"
test = "edges that its page had"

["a scrap is cut with parts of its neighbors"]
file = "scene/sprite.stet"
right = "outline.of_piece(board, number)"
wrong = """outline.trace(outline.region_of(board.pieces[number].spots), board.pieces[number].layer,
    spot => not board.is_stuck(board.pieces[number].layer, spot))"""
test = "the shape of its hole"

["a scrap is cut with the top page's edge"]
file = "scene/sprite.stet"
right = "outline.of_piece(board, number)"
wrong = """outline.trace(outline.region_of(board.pieces[number].spots), 0,
    spot => board.taker(board.pieces[number].layer, spot) == number)"""
test = "the shape of its hole"

["a flap's ink is only turned the right way in a level pull"]
file = "scene/sprite.stet"
right = "pen.rotate(-pose.anchor.heading.angle())"
wrong = "pen.rotate(pose.anchor.heading.angle())"
test = "mirrored on a flap"

["a flap's ink is turned round and not mirrored"]
file = "rules/pose.stet"
right = "@anchor.heading.rightward() * aside"
wrong = "@anchor.heading.rightward() * -aside"
test = "a flap lies mirrored"

["a scrap is placed by its middle alone"]
file = "rules/scrap.stet"
right = "gap.low - fit.extent.low, high: gap.high - fit.extent.high"
wrong = "gap.low - fit.extent.low * 0.0, high: gap.high - fit.extent.high * 0.0"
test = "no scrap lies under the bars"

["a scrap may rest on the frame"]
file = "rules/scrap.stet"
right = "board_clearance = 32.0"
wrong = "board_clearance = 24.0"
test = "rests in view and off the board"

["a scrap that has shriveled stays small in the hand"]
file = "rules/scrap.stet"
right = "  @goal.scale = 1.0\n"
wrong = ""
test = "shrivels to fit"

["a strip of an older page jumps a cell"]
file = "rules/strip.stet"
right = "joined.extend(stuck_beside(board, @layer, spot))"
wrong = "joined.extend(stuck_beside(board, @layer, if @layer == 5 { spot / 2 * 2 } else { spot }))"
proof = "Strip.peel_to_crease"

["a neighbor can be at the end of the row before"]
file = "rules/grid.stet"
right = "if 0 <= column < columns and 0 <= row < rows"
wrong = "if -min(row, 1) <= column < columns and 0 <= row < rows"
proof = "neighbors_of"

["a scrap that's picked up stays on the desk too"]
file = "rules/desk.stet"
right = "var scrap = @scraps.remove(index)"
wrong = "var scrap = copy @scraps[index]"
proof = "Desk.begin_drag"

["a hanging flap is forgotten when the tool changes"]
file = "rules/desk.stet"
right = "  @tool = tool\n"
wrong = "  @tool = tool\n  @flaps.truncate(20)\n"
proof = "Desk.choose_tool"

["a flap is pulled as if the hand were creeping"]
file = "rules/desk.stet"
right = "@hand, haste)"
wrong = "@hand, haste / 2)"
proof = "Desk.pull"

["water doesn't reach the oldest page"]
file = "rules/paste.stet"
right = "@damp.of_spot(spot), haste)"
wrong = "if layer == 5 { 0 } else { @damp.of_spot(spot) }, haste)"
proof = "cells_keep_those_rules"

["the board is called dry while some of it is wet"]
file = "rules/damp.stet"
right = "@water.all(water => water == 0.0)"
wrong = "@water.all(water => water < 0.5)"
proof = "Damp.dry"

["the labyrinth shows the geometry's share"]
file = "rules/progress.stet"
right = "min(Int(leaf), layer_count - 1)"
wrong = "min(Int(leaf), layer_count - 2)"
proof = "percent_of"

["a near miss wins over the piece that's pressed"]
file = "rules/touch.stet"
right = "=> is_seen_at(point, board, piece, pose))"
wrong = "=> is_seen_at(point, board, piece, pose) or is_near(point, board, piece, pose))"
test = "seen there"

["a press goes through the rim of a scrap"]
file = "rules/outline.stet"
right = "< -jut_at(nearest, layer)"
wrong = "< -jut_at(nearest, layer) * 0.0"
test = "seen there"

["a slow frame counts as a short one"]
file = "frames.stet"
right = "advance((now - then) / 1000.0)"
wrong = "advance(min(now - then, 100.0) / 1000.0)"
test = "peels as much at any frame rate"

["the keys lose time in a slow frame"]
file = "keys.stet"
right = "(now - last_frame)"
wrong = "min(now - last_frame, 100.0)"
test = "as far at any frame rate"

["water dries in a hidden tab"]
file = "frames.stet"
right = "    @last_frame = none\n"
wrong = ""
test = "not while the tab is hidden"

["the sponge only wets the end of a stroke"]
file = "rules/desk.stet"
right = "wipe(@hand - stroke, @hand"
wrong = "wipe(@hand, @hand"
test = "leaves no gaps"

["the pointer goes on pulling after a resize"]
file = "input.stet"
right = "if fit.size != @pointed_size { session.let_go() }"
wrong = "if fit.size != @pointed_size { frames.redraw() }"
test = "after any resize"

["a resize puts every scrap down afresh"]
file = "rules/desk.stet"
right = "scrap.fit_to(in_view)"
wrong = "scrap.put_down(in_view)"
test = "when a phone is turned"

["a save may have a cell up under a stuck one"]
file = "rules/board.stet"
right = "    if not @is_exposed(layer, spot) { return false }\n"
wrong = "    if not @is_stuck(layer, spot) { return false }\n"
proof = "lift_again"

["a saved scrap may be a flap's piece"]
file = "rules/desk/resume.stet"
right = "not piece.is_torn_away or not scrap.heading"
wrong = "piece.spots.is_empty() or not scrap.heading"
proof = "resumed"

["a saved board comes back with other paste"]
file = "rules/save.stet"
right = "Desk.resumed(save.seed,"
wrong = "Desk.resumed(save.seed / 2,"
test = "peels on as that one does"

["a pull puts its save over a newer one"]
file = "session.stet"
right = "if not load_newer_desk() { keeper.keep(@desk) }"
wrong = "keeper.keep(@desk)"
test = "first to let go wins"

["a pull that a resize ends is left unsaved"]
file = "session.stet"
right = "change(it => it.fit_to(in_view))"
wrong = "@desk.fit_to(in_view)"
test = "however the hand comes to open"

["a saved board's address stays after a new board"]
file = "startup.stet"
right = "  router.replace(\"/\")\n"
wrong = ""
test = "outlasts the address"

["a failed save is reported every time"]
file = "keeper.stet"
right = "  @refused.add(name)\n"
wrong = "  @refused.clear()\n"
test = "storage full"

["a saved board's sun is announced again"]
file = "notices.stet"
right = "  if @desk_number == session.desks_laid {"
wrong = "  if @desk_number <= session.desks_laid and @told_count <= entries.size {"
test = "was peeled bare"

["a speck may have 26 cells"]
file = "rules/specks.stet"
right = "most_cells = 25"
wrong = "most_cells = 26"
test = "25 cells or fewer"

["specks are ringed at 94%"]
file = "rules/specks.stet"
right = "ringed_from_percent = 95"
wrong = "ringed_from_percent = 94"
test = "25 cells or fewer"

["a speck's ring shrinks with the window"]
file = "rules/specks.stet"
right = "max(@radius * scale + 4.0, 9.0)"
wrong = "max(@radius + 4.0, 9.0) * scale"
test = "on a phone too"

["a fourth notice replaces the oldest unseen"]
file = "notices.stet"
right = "least_showing = 2s"
wrong = "least_showing = 0s"
test = "are each seen"

["the flap in the hand is drawn under the scraps"]
file = "scene/scene.stet"
right = "is_pulling = desk.grasp is :pulling"
wrong = "is_pulling = desk.grasp is :sponging and not desk.flaps.is_empty()"
test = "drawn over a scrap"

["the sponge clears the stubborn marks"]
file = "rules/desk.stet"
right = "if @tool == :fingers { @stubborn_spots.clear() }"
wrong = "@stubborn_spots.clear()"
test = "the cells that held are marked"

["a roundel may lie in the opening strip"]
file = "rules/roundel.stet"
right = "row > 145"
wrong = "row > 215"
test = "boards 0 to 199"

["roundels may overlap"]
file = "rules/roundel.stet"
right = "const spacing = 44"
wrong = "const spacing = 36"
proof = "clear_spot"

["two hanging flaps don't tear a creature"]
file = "rules/roundel.stet"
right = "return if is_shared { :torn }"
wrong = "return if is_shared and layer > 0 { :torn }"
proof = "Roundel.fate_on"

["a later equal takes an album's place"]
file = "rules/album.stet"
right = "  cell_count < kept.cell_count"
wrong = "  cell_count <= kept.cell_count"
test = "of equals the earlier"

["an album's scrap has the writing of board 3"]
file = "scene/plate.stet"
right = "seed: kept.seed"
wrong = "seed: 3"
test = "swept off an earlier board"

["a save overwrites another tab's album"]
file = "keeper.stet"
right = "  read_album()\n  @album.collect"
wrong = "  @album.collect"
test = "hasn't been heard of"

["an unreadable album isn't replaced as the page opens"]
file = "startup.stet"
right = "    keeper.keep_album(session.desk)\n"
wrong = "    keeper.collect_rescues(session.desk)\n"
test = "unreadable album begins"

["a new board loses the rescue in the hand"]
file = "session.stet"
right = "  let_go()\n  lay(opening"
wrong = "  lay(opening"
test = "still in the hand outlasts"

["opening the album doesn't let go"]
file = "album_view.stet"
right = "  session.let_go()\n"
wrong = ""
test = "A opens twelve"

["a lost canvas's wood isn't painted again"]
file = "art/wood.stet"
right = "  canvas.on_contextrestored(_ => paint(canvas))\n"
wrong = ""
script = "emptied_canvas.mjs"

["a lost canvas in the album isn't painted again"]
file = "album_view.stet"
right = "  canvas.on_contextrestored(_ => paint(canvas, creature))\n"
wrong = ""
script = "emptied_canvas.mjs"

["the desk's lost canvas is drawn again from pictures that were lost too"]
file = "frames.stet"
right = "on_contextrestored(_ => repaint())"
wrong = "on_contextrestored(_ => redraw())"
script = "emptied_canvas.mjs"

["a tap digs through the page under its speck"]
file = "rules/desk/tap.stet"
right = "  for layer in 0..=speck.layer {\n    for index"
wrong = "  for layer in 0..=min(speck.layer + 1, 5) {\n    for index"
proof = "Desk.pick_off"

["a tap leaves the lowest of the specks that share a ring"]
file = "rules/desk/tap.stet"
right = "  for layer in 0..=speck.layer {\n    for index"
wrong = "  for layer in 0..max(speck.layer, 1) {\n    for index"
proof = "Desk.pick_off"

["a tap peels on past its speck"]
file = "rules/strip.stet"
right = "if speck.spots.has(next) and board"
wrong = "if board"
proof = "pick"

["a tap's leeway is in desk units"]
file = "rules/desk.stet"
right = "tap_leeway / scale"
wrong = "tap_leeway"
test = "may stray 8 pixels"

["a tap by the keys goes by a laptop's rings"]
file = "input.stet"
right = "session.press(session.window_camera().scale)"
wrong = "session.press(if by == :keys { 1.0 } else { session.window_camera().scale })"
test = "as far out as the ring is drawn"

["a canceled touch is a tap"]
file = "input.stet"
right = "if @holder == some(:pointer(event.id)) { session.let_go() }"
wrong = "release(event)"
test = "a canceled touch picks nothing"

["a tap that frees a creature isn't news"]
file = "rules/desk/tap.stet"
right = "{ :stubborn }\n  @chronicle.catch_up(@board, @roundels)\n"
wrong = "{ :stubborn }\n"
test = "rescued by a tap"

["a tap is lost to the browser's menu"]
file = "app.stet"
right = "grasp is :tapping(_)"
wrong = "grasp is :sponging"
script = "real_taps.mjs"

["a flap that's taken hold of may peel any distance"]
file = "rules/flap.stet"
right = "@outset?.reach(hand)"
wrong = "@outset?.reach(hand * 2.0)"
proof = "Flap.pull"

["a hold's reach has ten cells of leeway"]
file = "rules/pull_limits.stet"
right = "reach_leeway = 3.0"
wrong = "reach_leeway = 10.0"
test = "than the hand has traveled"

["a slack flap saves up its run, and then leaps"]
file = "rules/pull_limits.stet"
right = "min(@longest_run(hand) - run,"
wrong = "max(@longest_run(hand) - run,"
test = "make the fold leap"

["the page opens before a crash's losses are back"]
file = "keeper.stet"
right = "_ = await Storage.get_file(board_key)"
wrong = "_ = await Window.next_frame()"
script = "early_hand.mjs"

["a save that's put back as the page opens is taken for an unreadable one"]
file = "other_tabs.stet"
right = "not session.has_board or "
wrong = ""
script = "early_hand.mjs"

["the pointer goes by a window of whole pixels"]
file = "rules/camera.stet"
right = "{ (pixel - @origin) / @scale }"
wrong = "{\n  whole = fitted_to(@size.x.floor(), @size.y.floor())\n  (pixel - whole.origin) / whole.scale\n}"
script = "odd_windows.mjs"

["the canvas is taken to have all of the screen's pixels"]
file = "scene/scene.stet"
right = "F64(canvas.width) / fit.size.x"
wrong = "window.device_pixel_ratio"
script = "odd_windows.mjs"

["a tug forgets what it freed in an earlier frame"]
file = "rules/desk.stet"
right = "  haste = @haste()\n"
wrong = "  haste = @haste()\n  @just_freed.clear()\n"
test = "however many frames"

["a scrap is spared by later tugs too"]
file = "rules/desk.stet"
right = "  @just_freed.clear()\n"
wrong = ""
test = "however many frames"
