# Mistakes that the checks have to notice. Each replaces `right` with `wrong` in a file of site/src,
# and names the test that should then fail, by part of its title, or the function whose proof should.

["every scrap is cut from the top page"]
file = "scene/scene.stet"
right = "@pages[board.pieces[piece].layer]"
wrong = "@pages[0]"
test = "cut from its own page"

["a strip turns round as it comes free"]
file = "rules/scrap.stet"
right = "(position - flap.landing_of(anchor.middle + heading)).angle()"
wrong = "(flap.landing_of(anchor.middle + heading) - position).angle()"
test = "jump as it comes free"

["the newest scrap is swept off a full desk"]
file = "rules/desk.stet"
right = "@scraps.remove(0)"
wrong = "@scraps.remove(most_scraps)"
test = "latest sixty scraps"

["the right button presses too"]
file = "session.stet"
right = "event.button != 0 or "
wrong = ""
test = "right button"

["the hand stays closed in another tab"]
file = "session.stet"
right = """["blur"])
    let_go()"""
wrong = """["blur"])"""
test = "another tab"
