import ./book { load_book }
import ./helpers { word, words }

fn scored_answers(lead: Str, played: Str, book: [Word]) -> List<Text> {
  answers(word(lead), words(played), book)
    .map(answer => "{answer.text()} {points(word(lead), answer)}")
}

fn lead_for(wish: Wish, played: Str, book: [Word]) -> Text? {
  first_lead(wish, words(played), book)?.text()
}

test "an answer scores for each gap where just one word has a break" {
  expect moved_gaps(word("tap"), word("keg")) == [0, 3]
  expect moved_gaps(word("tea"), word("net")) == [0, 2]
  expect points(word("hats"), word("size")) == 6
}

test "Ruby ranks answers by their points, and then alphabetically" {
  book = load_book()
  for order in [book, book.reversed()] {
    expect scored_answers("tweet", "", order) == ["TAX 4", "YEA 2", "TWIT 1"]
    expect scored_answers("tweet", "tax", order) == ["YEA 2", "TWIT 1"]
    expect scored_answers("death", "", order).first_items(3) == ["BEGS 5", "DIGS 5", "NIPS 5"]
  }
}

test "a lead is refused for the first reason that applies" {
  (played, book) = (words("tap keg gem meat"), load_book())
  for text in ["hat", "hq", "gem", "zero"] {
    expect refusal(word(text), played, book) == :wrong_letter(:t)
  }

  expect refusal(word("tq"), played, book) == :not_in_book
  expect refusal(word("tap"), played, book) == :already_played
  expect refusal(word("table"), played, book) == :no_answer_left
  expect refusal(word("tweet"), played, book) is none
}

test "a word whose answers have all been played can't be led" {
  book = words("tax twit yea")
  expect refusal(word("twit"), words("yea tax"), book) == :no_answer_left
  expect lead_for(:beginning_with([]), "yea tax", book) is none
}

test "any letter will do in round 1, and once no lead with the last letter is left" {
  book = words("eh he is net see tea tee")
  expect needed_letter([], book) is none
  expect needed_letter(words("see eh"), book) == :h
  expect needed_letter(words("tea net"), book) is none
  expect needed_letter(words("tweet tax"), load_book()) is none
}

test "the first lead that meets a wish is picked, or else the first of all" {
  book = load_book()
  for order in [book, words("yak tempt tea net tenant kept gem meat each eats").reversed()] {
    expect lead_for(:at_or_after([:g, :e, :k]), "tap keg", order) == "GEM"
    expect lead_for(:at_or_after([:g, :e, :m]), "tap keg", order) == "GEM"
    expect lead_for(:at_or_after([:x, :a, :t]), "tweet tax", order) == "YAK"
    expect lead_for(:beginning_with([:t, :e]), "yak tempt", order) == "TEA"
  }

  expect lead_for(:at_or_after([:e, :z, :i, :s]), "hats size", book) == "EACH"
  expect lead_for(:beginning_with([:t, :e]), "hats size", book) == "EACH"
  expect lead_for(:beginning_with([]), "", book) == "ABATE"
}
