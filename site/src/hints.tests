import ./book { load_book }
import ./helpers { board_count, numbered_board, routine_for, sketch_of, step_board, words }
import ./playbill

// Takes hints until there are no more, and returns the board after each.
fn hints_from(sketch: Str, clued: Str = "STUN", found: List<Text> = []) -> List<Text> {
  var board = step_board(sketch), sketches = List<Text>()
  while take_hint(edit board, clued, found) is not none { sketches.push(sketch_of(board)) }

  sketches
}

test "on a blank board, hints spell the clued answer from the left" {
  expect hints_from("") == ["...|-..--.", "...|-|..--.", "...|-|..-|-."]
  expect hints_from("", clued: "I RAN").last() == "../.-.|.-|-."
}

test "hints go on to an answer that hasn't been found, and a single word before a phrase" {
  expect hints_from("", found: ["STUN"]).last() == "..|.-.|.-|-|."
}

test "hints keep a break that the clued answer hasn't got" {
  expect hints_from(".|..-..--.").last() == ".|.|.-../--|."
}

test "hints keep a break even if it leads only to an answer that has been found" {
  expect hints_from("...|-..--.", found: ["STUN"]).last() == "...|-|..-|-."
}

test "a letter break may grow into a word break, but a word break is kept as it is" {
  expect hints_from("..|.-.|.-|-.", found: ["IRATE"]) == ["../.-.|.-|-."]
  expect hints_from("../.-..--.", clued: "IRATE").last() == "../.-.|.-|-."
}

test "if no answer has all the breaks, hints first take away as few as they can" {
  expect hints_from("...|-|.|.--.") == ["...|-|..--.", "...|-|..-|-."]
}

// I RAN has the first of these word breaks, but no break at all at the second.
test "hints would sooner take out two spaces than one break" {
  expect hints_from("../.-..--/.", clued: "I RAN")
    == ["..|.-..--/.", "..|.-..--|.", "..|.-.|.--|.", "..|.-.|.-|-|."]
}

test "from any board, hints reach an answer without going round in circles" {
  for number in 0..board_count {
    var board = numbered_board(number), changed = List<Int>()
    while take_hint(edit board, "STUN", ["IRATE"]) is some(hint) {
      expect not changed.has(hint.gap)
      changed.push(hint.gap)
    }

    expect board.answer() is not none
  }
}

test "on every number, hints spell the clued answer, and go to a new one once that's found" {
  book = load_book()
  for number in playbill.numbers {
    blank = Board(routine_for(number.word, book))
    expect after_every_hint(blank, number.answer, []).reading().text() == number.answer
    second = after_every_hint(blank, number.answer, [number.answer]).reading().text()
    expect (second == number.answer) == (blank.routine.answers.size == 1)
  }
}

test "on every number, hints leave an answer alone if all the others have been found" {
  book = load_book()
  for number in playbill.numbers {
    var board = Board(routine_for(number.word, book))
    answers = copy board.routine.answers
    for answer in answers.first_items(30) {
      board.clear()
      for word in answer { board.place_word(word) }
      others = answers.filter(other => other != answer).map(other => text_of(other))
      expect not has_hint(board, number.answer, others)
    }
  }
}

// Only I I AT has a word break after step 2.
test "with a limit of two words, hints take away a break that only three words have" {
  var board = Board(routine_for("hat", load_book()))
  for word in words("i i at") { board.place_word(word) }
  expect not has_hint(board, "SEAT", []) and has_hint(board, "SEAT", [], limit: :two_words)
  expect after_every_hint(board, "SEAT", [], limit: :two_words).reading().text() == "SEAT"
}

// Without the word A, TANGO loses its three-word answers, and no others.
test "with a limit of two words, hints are as if the routine had no longer answers" {
  (limited, short) = (
    routine_for("tango", words("a ego no tam tat tempo yet")),
    routine_for("tango", words("ego no tam tat tempo yet")),
  )

  expect limited.answers.size == 6 and short.answers.size == 4
  var one = Board(limited), other = Board(short)
  for number in 0..3.pow(one.gap_count()) by 7 {
    for gap in 0..one.gap_count() {
      pause = Pause.all[number / 3.pow(gap) % 3]
      one.set_pause(gap, pause)
      other.set_pause(gap, pause)
    }

    expect take_hint(edit one, "TEMPO", ["YET NO"], limit: :two_words)
      == take_hint(edit other, "TEMPO", ["YET NO"])
  }
}

test "there's no hint if the limit leaves no answer" {
  var board = Board(routine_for("rk", words("a")))
  board.cycle(0)
  before = copy board
  expect not has_hint(board, "", [], limit: :two_words)
  expect take_hint(edit board, "", [], limit: :two_words) is none and board == before
}
