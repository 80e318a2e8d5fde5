// The words that may be traded in a dance-off, what they score, and which of them Ruby picks.
// `played` has the words so far, in order, so before a lead its last is the latest answer.
import ./morse { Letter, Word, capital, word_pauses }

// Why a word can't be led. If several apply, the first is given.
pub type Refusal = wrong_letter(needed: Letter) | not_in_book | already_played | no_answer_left

// The lead has been played too, so it's no answer to itself.
pub spec fn may_answer(answer: Word, lead: Word, played: [Word], book: [Word]) -> Bool {
  book.has(answer) and not played.has(answer) and answer != lead and answer.steps == lead.steps
}

// Whether the word could be led if any letter would do.
pub spec fn is_fresh(lead: Word, played: [Word], book: [Word]) -> Bool {
  book.has(lead)
    and not played.has(lead)
    and any answer in book { may_answer(answer, lead, played, book) }
}

// Whether the word begins with the latest answer's last letter.
spec fn follows_on(lead: Word, played: [Word]) -> Bool {
  played.last() is some(latest) and lead.letters.first() == latest.letters.last()
}

pub spec fn may_lead(lead: Word, played: [Word], book: [Word]) -> Bool {
  is_fresh(lead, played, book)
    and (follows_on(lead, played)
      or not any other in book { is_fresh(other, played, book) and follows_on(other, played) })
}

// The gaps where just one of the two words has a break.
pub fn moved_gaps(lead: Word, answer: Word) -> List<Int> {
  require answer.steps == lead.steps
  claim result == range_list(0, lead.steps.size - 1).filter(gap => is_moved(lead, answer, gap))

  (one, other) = (lead.pauses(), answer.pauses())
  List
    .filled_by(lead.steps.size - 1, gap => Int(gap))
    .filter(gap => (one[gap] == :no_break) != (other[gap] == :no_break))
}

spec fn is_moved(lead: Word, answer: Word, gap: Int) -> Bool {
  (word_pauses(lead).get(gap) == :no_break) != (word_pauses(answer).get(gap) == :no_break)
}

pub spec fn worth(lead: Word, answer: Word) -> Int {
  range_list(0, lead.steps.size - 1).count(gap => is_moved(lead, answer, gap))
}

pub fn points(lead: Word, answer: Word) -> Size {
  require answer.steps == lead.steps
  claim result == worth(lead, answer)

  moved_gaps(lead, answer).size
}

spec fn spelling(letters: [Letter]) -> [u8] { letters.map(capital) }

// This puts words in alphabetical order, and is quicker to make than their text.
fn sort_key(letters: [Letter]) -> List<u8> {
  claim result == spelling(letters)

  letters.map(letter => u8(Int('A') + Int(letter)))
}

// Whether Ruby likes one answer at least as well as another.
pub spec fn is_as_good(one: Word, other: Word, lead: Word) -> Bool {
  worth(lead, one) > worth(lead, other)
    or (worth(lead, one) == worth(lead, other) and spelling(one.letters) <= spelling(other.letters))
}

// The allowed answers, with Ruby's choice first, and the rest as she would rank them.
pub fn answers(lead: Word, played: [Word], book: [Word]) -> List<Word> {
  claim every answer: Word { result.has(answer) == may_answer(answer, lead, played, book) }
  claim every later in 0..result.size {
    every earlier in 0..later { is_as_good(result[earlier], result[later], lead) }
  }

  book
    .filter(word => word.steps == lead.steps and word != lead and not played.has(word))
    .sorted_by(answer => (-Int(points(lead, answer)), sort_key(answer.letters)))
}

// The letter that the next lead has to begin with, unless any will do.
pub fn needed_letter(played: [Word], book: [Word]) -> Letter? {
  claim every lead: Word {
    may_lead(lead, played, book)
      == (is_fresh(lead, played, book) and (result is none or lead.letters.first() == result))
  }

  claim if result is not none {
    result == played.last()?.letters.last() and any lead in book { may_lead(lead, played, book) }
  }

  letter = try played.last()?.letters.last()
  if book.any(word => word.letters[0] == letter and can_open(word, played, book)) {
    letter
  } else {
    none
  }
}

// For a word that's in the book.
fn can_open(lead: Word, played: [Word], book: [Word]) -> Bool {
  claim if book.has(lead) { result == is_fresh(lead, played, book) }

  not played.has(lead) and not answers(lead, played, book).is_empty()
}

pub fn refusal(lead: Word, played: [Word], book: [Word]) -> Refusal? {
  claim (result is none) == may_lead(lead, played, book)

  if needed_letter(played, book) is some(letter) and lead.letters[0] != letter {
    return :wrong_letter(letter)
  }

  if not book.has(lead) { return :not_in_book }
  if played.has(lead) { return :already_played }
  if answers(lead, played, book).is_empty() { :no_answer_left } else { none }
}

// The leads that are picked ahead of the rest, if there are any.
pub type Wish = beginning_with(List<Letter>) | at_or_after(List<Letter>)

spec fn meets(lead: Word, wish: Wish) -> Bool {
  match wish {
    :beginning_with(letters) => lead.letters.starts_with(letters)
    :at_or_after(letters) => spelling(lead.letters) >= spelling(letters)
  }
}

fn Wish.is_met_by(self, lead: Word) -> Bool {
  claim result == meets(lead, self)

  match self {
    :beginning_with(letters) => lead.letters.starts_with(letters)
    :at_or_after(letters) => sort_key(lead.letters) >= sort_key(letters)
  }
}

// Whether it's the alphabetically first allowed lead that meets the wish, or else the first of all.
pub spec fn is_first_lead(lead: Word, wish: Wish, played: [Word], book: [Word]) -> Bool {
  may_lead(lead, played, book) and every other in book {
    if may_lead(other, played, book) { is_no_later(lead, other, wish) }
  }
}

spec fn is_no_later(lead: Word, other: Word, wish: Wish) -> Bool {
  if meets(lead, wish) {
    not meets(other, wish) or spelling(lead.letters) <= spelling(other.letters)
  } else {
    not meets(other, wish) and spelling(lead.letters) <= spelling(other.letters)
  }
}

// A word comes before any longer one that begins with it.
pub proof fn own_letters_come_first(lead: Word, own: Word) {
  require lead.letters.starts_with(own.letters) and lead.letters != own.letters
  claim not is_no_later(lead, own, :beginning_with(own.letters))

  prove spelling(lead.letters) == spelling(own.letters) + spelling(lead.letters[own.letters.size..])
}

pub fn first_lead(wish: Wish, played: [Word], book: [Word]) -> Word? {
  claim if result is some(lead) { is_first_lead(lead, wish, played, book) }
  claim (result is none) == not any lead in book { is_fresh(lead, played, book) }

  needed = needed_letter(played, book)
  var first: Word? = none
  for at, word in book {
    invariant if first is some(best) { may_lead(best, played, book) }
    invariant every other in book[..at] {
      if may_lead(other, played, book) { first is some(best) and is_no_later(best, other, wish) }
    }

    if needed is some(letter) and word.letters[0] != letter { continue }

    // Looking for an answer reads the whole book, so it's left until the word would be picked.
    if first is some(best) and not comes_before(word, best, wish) { continue }
    if can_open(word, played, book) { first = word }
  }

  first
}

fn comes_before(one: Word, other: Word, wish: Wish) -> Bool {
  claim result == not is_no_later(other, one, wish)

  is_wished = wish.is_met_by(one)
  if is_wished == wish.is_met_by(other) {
    sort_key(one.letters) < sort_key(other.letters)
  } else {
    is_wished
  }
}
