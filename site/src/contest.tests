import ./book { load_book }
import ./helpers { word, words }

fn new_contest() -> Contest { Contest(Frozen.of(load_book())) }

// Plays the player's words, and goes on after each.
fn after(moves: Str) -> Contest {
  var contest = new_contest()
  for move in words(moves) {
    expect if contest.stage() == :leading { contest.lead(move) } else { contest.answer(move) }
    expect contest.go_on()
  }

  contest
}

fn card(contest: Contest) -> List<Text> {
  contest.pairs().map(pair => "{pair.lead.text()} {pair.answer.text()} {pair.points}")
}

test "a whole dance-off is scored, and one suggestion gives Ruby a point" {
  var contest = after("tap meat tweet tempt")
  expect (contest.round(), contest.player_total(), contest.ruby_total()) == (5, 7, 6)
  expect contest.suggest([:t, :e]) == word("tea") and contest.ruby_total() == 7
  expect contest.suggest([:t, :e, :a]) is none and contest.ruby_total() == 7
  expect contest.lead(word("tea")) and contest.go_on() and contest.outcome() is none
  expect contest.answer(word("kept")) and contest.outcome() == :win
  expect card(contest)
    == ["TAP KEG 2", "GEM MEAT 3", "TWEET TAX 4", "YAK TEMPT 4", "TEA NET 2", "TENANT KEPT 4"]
  expect (contest.round(), contest.player_total(), contest.ruby_total()) == (6, 11, 9)
  expect contest.go_on() and contest.stage() == :finished and contest.round() == 6
}

test "Ruby leads from her answer spelled backward, or else from the start" {
  for (lead, played) in [("death", "death begs shame"), ("hats", "hats size each")] {
    expect after(lead).played == words(played)
  }
}

test "a move is refused out of its turn" {
  var contest = new_contest()
  expect not contest.go_on() and not contest.answer(word("keg"))
  expect contest.lead(word("tap"))
  expect not contest.lead(word("gem")) and contest.suggest([]) is none
  expect contest.routine() is none and contest.go_on()
  expect not contest.lead(word("meat")) and not contest.go_on() and contest.suggest([]) is none
}

test "hints pass over a played word, and each gives Ruby a point" {
  var contest = after("see")
  var board = Board(contest.routine() else panic("Ruby has led"))
  for text in ["see", "eh", "he"] { expect not contest.answer(word(text)) }
  board.cycle(2)
  expect contest.take_hint(edit board) == Hint { gap: 2, was: :letter_break, now: :no_break }
  expect contest.take_hint(edit board) == Hint { gap: 1, was: :no_break, now: :letter_break }
  expect contest.take_hint(edit board) is none
  expect board.reading().text() == "IS" and contest.ruby_total() == 5
}

// That there's always a move is proved for any book that has such words.
test "the word book has leads with six different runs of steps" {
  (book, spares) = (load_book(), words("tap gem tweet yak tea tenant"))
  expect spares.all(spare => trading.refusal(spare, [], book) is none)
  expect Set.of(spares.map(spare => spare.steps)).size == 6
}
