import ./draft

test "the word book is in alphabetical order, and has no word twice" {
  texts = load_book().map(word => word.text())
  expect texts.size > 9000
  for at in 1..texts.size { expect texts[at - 1] < texts[at] }
}

test "every word is short enough to be tapped out as a lead" {
  expect load_book().all(word => word.letters.size <= draft.max_letters)
}

test "the only words of one letter are A and I" {
  expect load_book().filter(word => word.letters.size == 1).map(word => word.text()) == ["A", "I"]
}

test "the book has the everyday words that phrases are made of" {
  texts = Set.of(load_book().map(word => word.text().lower_ascii()))
  everyday = """
    the of and to in is you that it he she we they was were be been have had do did will would can
    could well because through another between without against nothing someone already perhaps
    one two three four five six seven eight nine ten eleven twelve thirteen fourteen fifteen sixteen
    eighteen nineteen twenty nuked fired wets student kitchen internet tomorrow welcome goodbye
    """
  expect everyday.words().list().filter(word => not texts.has(word)) == []
}

// These end in a vowel and a consonant, but aren't stressed there, so the consonant isn't doubled.
const unstressed: Str = """
  ALTER ANGER ANSWER BUTTER CATER COLOR COVER COWER DITHER EDIT ENTER EVEN EXIT FALTER FASTEN FAVOR
  FETTER GATHER HAMMER HAPPEN HONOR HOVER IRON LABEL LATHER LIMIT LISTEN LITTER LOWER MATTER MERIT
  MUTTER OFFER OPEN ORDER PEDAL PONDER PUCKER RIPEN SHIVER SIMMER TEETER TETHER TINKER TOTAL TOTTER
  TRAVEL USHER UTTER VISIT WANDER WATER WONDER YODEL
  """

test "a word doubles its last consonant before ED and ING, unless it's known to be unstressed" {
  texts = Set.of(load_book().map(word => word.text()))
  var misspelled = List<Text>()
  for stem in texts {
    [.., before, vowel, last] = stem.bytes else continue
    doubles = not "AEIOU".has(before) and "AEIOU".has(vowel) and not "AEIOUWXY".has(last)

    // HOPED is from HOPE, and not from HOP.
    if not doubles or texts.has("{stem}E") or unstressed.words().list().has(stem) { continue }
    for ending in ["ED", "ING"] {
      if texts.has("{stem}{ending}") { misspelled.push("{stem}{ending}") }
    }
  }

  expect misspelled == []
}
