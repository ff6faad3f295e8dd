import ../helpers/samples { Lifted, board_with, roundel_of }

fn news_of(edit chronicle: Chronicle, pieces: [Lifted]) -> List<News> {
  known = chronicle.entries.size
  chronicle.catch_up(board_with(pieces), roundel.all_on(2))
  chronicle.entries[known..].list()
}

test "a tearing is news once, and scraping up the last cell isn't" {
  var chronicle = Chronicle()
  snail = roundel_of(:snail)
  rest = Lifted { spots: snail.spots[1..] }
  expect news_of(edit chronicle, []) == [:found(:herbal)]
  expect news_of(edit chronicle, [Lifted { ..rest, is_free: false }]) == [:found(:sea_chart)]
  expect news_of(edit chronicle, [rest]) == [:torn(:snail)]
  expect news_of(edit chronicle, [rest, Lifted { spots: snail.spots[..1] }]) == []
}

test "a strip finds a page and tears a creature before it comes free with another" {
  var chronicle = Chronicle()
  pieces = [Lifted { spots: roundel_of(:snail).spots }, Lifted { spots: [roundel_of(:bee).middle] }]
  expect news_of(edit chronicle, pieces)[1..] == [:found(:sea_chart), :torn(:bee), :rescued(:snail)]
}
