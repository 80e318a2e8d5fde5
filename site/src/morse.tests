fn code_of(text: Str) -> Text? { notate((try Word.parse(text)).steps) }

test "the chart is International Morse code" {
  chart = Letter.all.map(letter => "{letter.text()}{notate(letter.steps)}").join(" ")
  expect chart
    == "A.- B-... C-.-. D-.. E. F..-. G--. H.... I.. J.--- K-.- L.-.. M-- "
      + "N-. O--- P.--. Q--.- R.-. S... T- U..- V...- W.-- X-..- Y-.-- Z--.."
}

test "a word is read in either case, and has only the letters from A to Z" {
  expect code_of("Tap") == "-.-.--."
  expect code_of("KEG") == "-.-.--."
  expect code_of(each("", " ", "a b", "b4", "café", "it's")) is none
}

test "four of the patterns of four steps aren't letters" {
  expect Letter.danced_as([:dash, :dot, :dash, :dot]) == :c
  expect Letter.danced_as([:dash, :dash, :dash, :dash]) is none
  expect Letter.danced_as([:dash, :dash, :dash, :dot]) is none
  expect Letter.danced_as([:dot, :dot, :dash, :dash]) is none
  expect Letter.danced_as([:dot, :dash, :dot, :dash]) is none
}

test "a word pauses after each letter, and for longer at its end" {
  tea = Word.parse("tea") else panic("TEA is a word")
  expect tea.pauses() == [:letter_break, :letter_break, :no_break, :word_break]
}
