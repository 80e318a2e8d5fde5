import ./book { load_book }
import ./helpers {
  board_count, few_words, numbered_board, routine_for, sketch_of, step_board, words,
}
import ./playbill

fn judged(sketch: Str) -> Verdict { step_board(sketch).judge(few_words()) }

test "a word or a phrase with other letters is an answer" {
  expect judged("...|-|..-|-.") == :answer(words("stun"))
  expect judged("../.-.|.-|-.") == :answer(words("i ran"))
}

test "the verdict says what's wrong" {
  expect judged("...-..--.") == :blank
  expect judged("...|-..--.") is :not_a_letter(Group { start: 3, .. })
  expect judged("...|-|.|.--.") == :same_letters
  expect judged("...|-/.|.--.") == :same_letters
  expect judged("../.-|..|--.") == :unknown_word("AIG")
  expect judged("../.-/../--|.") == :too_many_words
}

// This goes by the letters that the player sees, and knows nothing of the search.
test "of all the ways to break STEP, just those that spell known words are answers" {
  texts = few_words().map(word => word.text())
  var answers = 0
  for number in 0..board_count {
    board = numbered_board(number)
    text = board.reading().text()
    parts = text.words().list()
    is_answer = text != "STEP" and parts.size <= 3 and parts.all(part => texts.has(part))
    expect board.answer().map(phrase => phrases.text_of(phrase))
      == if is_answer { some(text) } else { none }
    if is_answer { answers += 1 }
  }

  expect answers == 5
}

test "of all the ways to break HAT, a limit of two words changes only the three-word answers" {
  book = words("a at eat hem i me sea seat sew u")
  var board = Board(routine_for("hat", book)), barred = List<Text>()
  for number in 0..3.pow(board.gap_count()) {
    for gap in 0..board.gap_count() { board.set_pause(gap, Pause.all[number / 3.pow(gap) % 3]) }
    text = board.reading().text()
    (usual, limited) = (board.judge(book), board.judge(book, limit: :two_words))
    if usual is :answer(phrase) and text.words().list().size == 3 {
      expect limited == :over_the_limit(phrase)
      barred.push(text)
    } else {
      expect limited == usual
    }
  }

  expect barred == ["I I AT"]
}

test "of all the ways to break STEP, each that's no answer is given the first reason why" {
  book = few_words()
  for number in 0..board_count {
    board = numbered_board(number)
    text = board.reading().text()
    parts = text.words().list()
    unknown = parts.first_where(part => not book.any(word => word.text() == part))
    verdict = board.judge(book)
    if number == 0 {
      expect verdict == :blank
    } else if text.has('?') {
      expect verdict is :not_a_letter(group)
        and group.text() == "?"
        and board.reading().groups().all(other => other.start >= group.start or other.text() != "?")
    } else if parts.join("") == "STEP" {
      expect verdict == :same_letters
    } else if unknown is some(part) {
      expect verdict == :unknown_word(part)
    } else {
      expect if parts.size > 3 { verdict == :too_many_words } else { verdict is :answer(_) }
    }
  }
}

test "every answer on the playbill can be spelled, and placed a word at a time" {
  book = load_book()
  for number in playbill.numbers {
    blank = Board(routine_for(number.word, book))
    for answer in blank.routine.answers {
      var spelled = copy blank, placed = copy blank
      for word in answer {
        spelled.end_word()
        for letter in word.letters { expect spelled.spell(letter) }
        placed.place_word(word)
      }

      expect spelled.judge(book) == :answer(answer) and placed.judge(book) == :answer(answer)
    }
  }
}

type Entering = by_letters | by_words

test "whatever is entered is what the board reads, however many spaces follow each word" {
  (entering, spaces) = (each(Entering.all), each(1, 2))
  var board = step_board("")
  for number in 0..board_count {
    text = numbered_board(number).reading().text()
    if text.has('?') { continue }
    board.clear()
    for word in words(text) {
      match entering {
        :by_letters => for letter in word.letters { expect board.spell(letter) }
        :by_words => board.place_word(word)
      }

      for _ in 0..spaces { board.end_word() }
    }

    expect board.reading().text() == text
  }
}

test "whatever is entered is taken back a letter or a space at a time, and the last letter is named" {
  entering = each(Entering.all)
  blank = step_board("")
  for number in 0..board_count {
    text = numbered_board(number).reading().text()
    if text.has('?') { continue }
    var board = copy blank, earlier = List<Board>()
    for char in text.chars {
      earlier.push(board)
      expect if Letter.parse("{char}") is some(letter) {
        board.spell(letter)
      } else {
        board.end_word()
      }
    }

    if entering == :by_words {
      board.clear()
      for word in words(text) { board.place_word(word) }
    }

    var named = ""
    for before in reverse earlier {
      expect board.can_take_back()
      if board.take_back() is some(letter) { named.add(letter.text()) }
      expect board == before
    }

    expect named == text[text.size - 1..] and not board.can_take_back()
  }
}

test "a gap goes from a letter break to a word break, and back to nothing" {
  var board = step_board("")
  for expected in ["...|-..--.", ".../-..--.", "...-..--."] {
    board.cycle(2)
    expect sketch_of(board) == expected
  }
}

test "a break slides until it meets another break, or the end" {
  var board = step_board("../.-..|--.")
  expect board.slide(1, 3) == 3 and sketch_of(board) == "...-/..|--."
  expect board.slide(3, 7) == 4 and sketch_of(board) == "...-./.|--."
  expect board.slide(5, 99) == 7 and sketch_of(board) == "...-./.--|."
  expect board.slide(4, -5) == 0 and sketch_of(board) == "./..-..--|."
}

test "breaks are taken back from the right, or all at once" {
  var board = step_board("../.-.|.-|-.")
  board.take_back()
  expect sketch_of(board) == "../.-.|.--."
  board.clear()
  board.take_back()
  expect board == step_board("")
}

test "only the letters that come next in the steps can be spelled" {
  var board = step_board("...|-..--.")
  expect morse.spell(Letter.all.filter(letter => board.fits_letter(letter))) == "DNTX"
  expect not board.spell(:e) and sketch_of(board) == "...|-..--."
  expect board.spell(:d) and sketch_of(board) == "...|-..|--."
  board.end_word()
  expect board.spell(:g) and sketch_of(board) == "...|-../--."
}

test "a word can be ended again after any move that follows the last letter" {
  var board = step_board("")
  board.place_word(helpers.word("stun"))
  expect not board.end_word()
  match each("tap", "slide", "take back", "spell") {
    "tap" => board.cycle(0)
    "slide" => _ = board.slide(2, 1)
    "take back" => _ = board.take_back()
    else => expect board.spell(:t)
  }

  expect board.end_word() and not board.end_word()
}

test "words are placed one after another, if they fit" {
  var board = step_board(".|..-..--.")
  for word in words("tee i") { board.place_word(word) }
  expect sketch_of(board) == "../.-..--."
  for word in words("tee ran") { board.place_word(word) }
  expect sketch_of(board) == "../.-.|.-|-." and board.word_so_far() == "RA"
}
