import ./book { load_book }
import ./helpers { routine_for, words }

test "the clued answer earns gold in either order, and nothing is recorded twice" {
  var progress = Progress {}
  (hat, book) = (playbill.numbers[1], words("hem seat sew"))
  expect progress.credits(book).star(hat) == :unearned
  progress.record("HAT", "HEM")
  expect progress.credits(book).star(hat) == :silver
  for answer in ["SEAT", "HEM", "SEW"] { progress.record("HAT", answer) }
  expect progress.credits(book).star(hat) == :gold
  expect progress.found.get("HAT") == ["HEM", "SEAT", "SEW"]
  expect progress.credits(book).answers_to("HAT") == ["HEM", "SEAT", "SEW"]
}

test "a limit of two words hides the longer answers, and leaves the rest in order" {
  var progress = Progress {}
  found: List<Text> = ["TENET TEN", "TEN A TEN", "KITTEN"]
  for answer in found { progress.record("CAKE", answer) }
  credits = progress.credits(load_book())
  expect credits.answers_within("CAKE", :two_words) == ["TENET TEN", "KITTEN"]
  expect credits.answers_within("CAKE", :three_words) == found
  expect credits.answers_within("HAT", :two_words).is_empty()
}

test "the show is taken up at an unanswered number before a silver one" {
  var progress = Progress {}
  book = load_book()
  for number in playbill.numbers {
    expect progress.credits(book).next_number() == number
    progress.record(number.word, if number.word == "HAT" { "HEM" } else { number.answer })
  }

  credits = progress.credits(book)
  expect credits.next_number().word == "HAT"
  expect (credits.count(:gold), credits.count(:silver)) == (17, 1)
}

test "a saved answer that breaks any one rule earns nothing" {
  (lead, answer) = each(
    ("STEP", "RAN"),
    ("STEP", "STEP"),
    ("ATONE", "AT ONE"),
    ("STEP", "IRATE"),
    ("STEP", "I A I ME"),
    ("STEP", "stun"),
    ("STEP", "I  RAN"),
    ("STEP", "STUN "),
    ("STEP", ""),
    ("step", "STUN"),
    ("", ""),
  )

  var progress = Progress {}
  progress.record(lead, answer)
  expect progress.credits(words("a at i me one ran step stun")).is_empty()
}

test "every answer on the playbill is still there when it's read back" {
  book = load_book()
  for number in playbill.numbers {
    texts = routine_for(number.word, book).answers.map(answer => phrases.text_of(answer))
    var progress = Progress {}
    for text in texts { progress.record(number.word, text) }
    expect progress.credits(book).answers_to(number.word) == texts
  }
}
