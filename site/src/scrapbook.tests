import ./book { load_book }
import ./helpers { words }

const whole_game = "TAP KEG GEM MEAT TWEET TAX YAK TEMPT TEA NET TENANT KEPT"

fn notes(played: Str, is_settled: Bool, hints: Size = 0) -> Notes {
  Notes { ..blank_notes, played: played.words().list().map(text => "{text}"), is_settled, hints }
}

test "a dance-off reads back as it was, at every stage" {
  book = Frozen.of(load_book())
  var contest = Contest(book)
  expect blank_notes.resume(book) == contest and contest.suggest([]) is not none
  for move in words("tap meat tweet tempt tea kept") {
    expect contest.lead(move) or contest.answer(move)
    expect Notes.of(contest).resume(book) == contest
    expect contest.go_on()
    expect Notes.of(contest).resume(book) == contest
  }

  expect Notes.of(contest) == Notes { ..notes(whole_game, false), suggestions: 1 }
}

test "notes that break a rule aren't taken up" {
  book = Frozen.of(load_book())
  expect notes("TAP KEG GEM", false, hints: 2).resume(book)?.ruby_total() == 4
  for (fault, broken) in [
    ("not a word", notes("TAP K3G", true)),
    ("not in the book", notes("ET A", true)),
    ("other steps", notes("TAP NET", true)),
    ("an answer to itself", notes("TAP TAP", true)),
    ("played before", notes("SEE EH HE SEE", true)),
    ("not Ruby's answer", notes("TWEET YEA", true)),
    ("not Ruby's lead", notes("TAP KEG GEMS", false)),
    ("the wrong first letter", notes("TAP KEG GEM MEAT SEE EH", true)),
    ("no answer from Ruby", notes("TAP", false)),
    ("no lead from Ruby", notes("TAP KEG", false)),
    ("settled with no answer", notes("TAP KEG GEM", true)),
    ("settled with no words", notes("", true)),
    ("a hint in round 1", notes("TAP KEG", true, hints: 1)),
    ("a seventh round", notes("{whole_game} TWIT YEA", true)),
  ] {
    expect (fault, broken.resume(book) is none) == (fault, true)
  }
}

test "each outcome has its own count" {
  var record = Record {}
  for outcome in [Outcome.win, :loss, :tie, :tie, :loss, :tie] { record.add(outcome) }

  expect record == Record { wins: 1, losses: 2, ties: 3 }
}
