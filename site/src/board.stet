// The board holds the player's breaks. It has no steps of its own, so no move can change them.
import ./morse { Letter, Pause, Step, Word }
import ./phrases { Phrase, breaks_of, letters_of, pauses_of, steps_of, text_of, written }
import ./reading { Group, Reading, decoded, is_closed, only_its_own_breaks_spell }
import ./routine { Limit, Routine, is_answer }

pub type Board {
  pub readonly routine: Routine,
  pub readonly pauses: List<Pause>,
  // The routine's last letter, if it has just been spelled or placed. It needs no break, so the
  // pauses can't tell.
  last_letter: Letter? = none,
}
  claim @pauses.size == @routine.word.steps.size
  // The last pause isn't in a gap. If a move changed it, no answer would ever match the board.
  claim is_closed(@pauses)
  claim every method { @routine == old @routine }

pub type Verdict =
  | answer(Phrase)
  | blank
  | not_a_letter(Group)
  | over_the_limit(Phrase)
  | same_letters
  | too_many_words
  | unknown_word(Text)

pub fn Board.new(take routine: Routine) -> Board {
  var pauses = List.filled(routine.word.steps.size, Pause.no_break)
  pauses[pauses.size - 1] = :word_break
  Board { routine, pauses }
}

// A gap lies between two steps, and has the position of the first.
pub fn Board.gap_count(self) -> Int { @pauses.size - 1 }

pub fn Board.reading(self) -> Reading {
  claim result.steps == @routine.word.steps and result.pauses == @pauses

  Reading { steps: @routine.word.steps, pauses: @pauses }
}

pub fn Board.answer(self, limit: Limit = :three_words) -> Phrase? {
  claim if result is some(phrase) {
    steps_of(phrase) == @routine.word.steps
      and letters_of(phrase) != @routine.word.letters
      and pauses_of(phrase) == @pauses
      and @routine.answers.has(phrase)
      and limit.allows(phrase)
  }

  claim (result is not none)
    == any phrase in @routine.answers { limit.allows(phrase) and pauses_of(phrase) == @pauses }

  // It's the answer that the player sees, and any answer that the player sees is accepted.
  claim if result is some(phrase) { @reading().text() == text_of(phrase) }
  claim every phrase in @routine.answers {
    if limit.allows(phrase) and decoded(@routine.word.steps, @pauses) == written(phrase) {
      result is not none
    }
  }

  prove every phrase in @routine.answers {
    (decoded(@routine.word.steps, @pauses) == written(phrase)) == (@pauses == breaks_of(phrase))
  } by {
    only_its_own_breaks_spell(phrase, @routine.word.steps, @pauses)
  }

  @routine.answers.first_where(phrase => limit.allows(phrase) and pauses_of(phrase) == @pauses)
}

// The first rule from end to end, in terms of the letters that the player sees.
pub proof fn is_judged_by_what_it_shows(board: Board, word: Word, book: [Word], limit: Limit) {
  require Routine.set(word, book) == some(board.routine)
  claim if board.answer(limit: limit) is some(phrase) {
    is_answer(phrase, word, book)
      and limit.allows(phrase)
      and board.reading().text() == text_of(phrase)
  }

  claim if board.answer(limit: limit) returns accepted {
    every phrase: Phrase {
      if is_answer(phrase, word, book)
          and limit.allows(phrase)
          and board.reading().text().bytes == written(phrase) {
        accepted is not none
      }
    }
  }
}

// Says whether the breaks make an answer, and if they don't, the first thing that's wrong.
pub fn Board.judge(self, book: [Word], limit: Limit = :three_words) -> Verdict {
  claim (if result is :answer(phrase) { some(phrase) } else { none }) == @answer(limit: limit)

  // The limit is blamed just when the breaks would otherwise do.
  claim (result is :over_the_limit(_)) == (@answer(limit: limit) is none and @answer() is not none)
  claim if result is :over_the_limit(phrase) { limit == :two_words and phrase.size == 3 }

  if @answer(limit: limit) is some(phrase) { return :answer(phrase) }
  if @answer() is some(phrase) { return :over_the_limit(phrase) }
  if @is_blank() { return :blank }
  reading = @reading()
  if reading.groups().first_where(group => group.letter() is none) is some(group) {
    return :not_a_letter(group)
  }

  text = reading.text()
  if text.replace(" ", "") == @routine.word.text() { return :same_letters }
  for part in text.words() {
    word = Word.parse(part)
    if not book.any(entry => entry == word) { return :unknown_word(part) }
  }

  :too_many_words
}

pub fn Board.is_blank(self) -> Bool { @last_break() is none }

fn Board.last_break(self) -> Int? {
  @pauses[..@gap_count()].find_last_where(pause => pause != :no_break)
}

pub fn Board.set_pause(edit self, gap: Int, pause: Pause) {
  require 0 <= gap < @gap_count()

  @pauses[gap] = pause
  @last_letter = none
}

// Goes from no break to a letter break, then to a word break, and back to none.
pub fn Board.cycle(edit self, gap: Int) {
  require 0 <= gap < @gap_count()

  next: Pause = match @pauses[gap] {
    :no_break => :letter_break
    :letter_break => :word_break
    :word_break => :no_break
  }

  @set_pause(gap, next)
}

// Moves a break as near to `to` as it can go without meeting another, and returns where that is.
pub fn Board.slide(edit self, from: Int, to: Int) -> ignorable Int {
  require 0 <= from < @gap_count()

  var at = from
  while at != to {
    next = if to > at { at + 1 } else { at - 1 }
    if not (0 <= next < @gap_count()) or @pauses[next] != :no_break { break }
    @set_pause(next, @pauses[at])
    @set_pause(at, :no_break)
    at = next
  }

  at
}

pub fn Board.can_take_back(self) -> Bool { @last_letter is not none or not @is_blank() }

// Takes back one thing: the routine's last letter, which it returns, or else a space or a break.
pub fn Board.take_back(edit self) -> ignorable Letter? {
  claim result == old @last_letter and @last_letter is none
  claim every gap in 0..@gap_count() {
    was = (old @pauses)[gap]
    is_last = was != :no_break
      and every later in gap + 1..@gap_count() { (old @pauses)[later] == :no_break }
    Int(@pauses[gap]) == Int(was) - Int(is_last and result is none)
  }

  if @last_letter.take() is some(letter) { return letter }
  gap = try @last_break()
  @set_pause(gap, if @pauses[gap] == :word_break { :letter_break } else { :no_break })
  none
}

// The breaks that Backspace would leave.
spec fn after_backspace(before: Board) -> [Pause] {
  var board = before
  board.take_back()
  board.pauses
}

pub fn Board.clear(edit self) {
  for gap in 0..@gap_count() { @set_pause(gap, :no_break) }
}

// Whether the steps after the last break begin with this letter.
pub fn Board.fits_letter(self, letter: Letter) -> Bool {
  @routine.word.steps[@letter_start()..].starts_with(letter.steps)
}

// Puts a break after the letter, if it fits. The last letter needs none.
pub fn Board.spell(edit self, letter: Letter) -> Bool {
  claim if result { after_backspace(self) == old @pauses }

  if not @fits_letter(letter) { return false }
  gap = @letter_start() + letter.steps.size - 1
  if gap < @gap_count() { @set_pause(gap, :letter_break) } else { @last_letter = letter }
  true
}

// Ends the word after the letter that was spelled last. Returns false if there's no word to end.
pub fn Board.end_word(edit self) -> ignorable Bool {
  claim if result { after_backspace(self) == old @pauses }

  gap = @last_break() else return false
  if @last_letter is not none or @pauses[gap] == :word_break { return false }
  @set_pause(gap, :word_break)
  true
}

// The letters that have been closed since the last word break.
pub fn Board.word_so_far(self) -> Text {
  closed = @reading().groups().filter(group => @word_start() <= group.start < @letter_start())
  closed.map(group => group.text()).join("")
}

// Whether the steps after the last word break begin with this word.
pub fn Board.fits_word(self, word: Word) -> Bool {
  @routine.word.steps[@word_start()..].starts_with(word.steps)
}

pub fn Board.place_word(edit self, word: Word) {
  if not @fits_word(word) { return }
  start = @word_start()
  for offset, pause in word.pauses() { @pauses[start + offset] = pause }
  @last_letter = if start + word.steps.size == @pauses.size { word.letters.last() } else { none }
}

fn Board.word_start(self) -> Int { (@pauses[..@gap_count()].find_last(:word_break) else -1) + 1 }

fn Board.letter_start(self) -> Int { (@last_break() else -1) + 1 }
