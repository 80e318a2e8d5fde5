// A dance-off, from its first round to its finish. Ruby's moves are made along with the player's.
import ./board { Board }
import ./hints { Hint }
import ./morse { Letter, Pause, Word, word_pauses }
import ./phrases { Phrase, breaks_of, steps_of }
import ./routine { Routine, is_answer }
import ./trading { is_as_good, is_first_lead, may_answer, may_lead, worth }

part proofs/contest

pub const round_count = 6

// What the player is to do. A settled round stays on show until the player goes on.
pub type Stage = leading | answering | settled | finished

pub type Outcome = win | loss | tie

pub data Pair { key round: Int, lead: Word, answer: Word, points: Size }

// `played` has each round's lead and then its answer. So of every four words, the first and the
// last are the player's.
pub type Contest {
  pub readonly book: Frozen<List<Word>>,
  pub readonly played: List<Word> = [],
  pub readonly is_settled: Bool = false,
  pub readonly hints: Size = 0,
  pub readonly suggestions: Size = 0,
}
  claim every at, word in @played { is_next(word, @played[..at], @book) }
  claim can_stop_at(@played.size, @is_settled, @hints)
  // No word is played twice.
  claim every later in 0..@played.size {
    every earlier in 0..later { @played[earlier] != @played[later] }
  }

// Whether the rules let this word come next. They leave Ruby no choice.
spec fn is_next(word: Word, before: [Word], book: [Word]) -> Bool {
  latest = before.last() else return may_lead(word, before, book)
  earlier = before[..before.size - 1]
  match before.size % 4 {
    0 => may_lead(word, before, book)
    1 => may_answer(word, latest, earlier, book) and every other in book {
      if may_answer(other, latest, earlier, book) { is_as_good(word, other, latest) }
    }
    2 => is_first_lead(word, :at_or_after(latest.letters.reversed()), before, book)
    else => may_answer(word, latest, earlier, book)
  }
}

// Ruby never keeps the player waiting, and there's nothing to hint at until she has led.
fn can_stop_at(word_count: Int, is_settled: Bool, hints: Size) -> Bool {
  if word_count > 2 * round_count or (word_count < 3 and hints > 0) { return false }
  if is_settled { word_count > 0 and word_count % 2 == 0 } else { word_count % 4 is 0 | 3 }
}

pub fn Contest.new(take book: Frozen<List<Word>>) -> Contest {
  claim result.round() == 1 and result.stage() == :leading and result.played.is_empty()
  claim result.player_total() == 0 and result.ruby_total() == 0

  Contest { book }
}

// Takes up a dance-off where it was left, unless it breaks a rule.
pub fn Contest.resume(
  take book: Frozen<List<Word>>,
  take played: List<Word>,
  is_settled: Bool,
  hints: Size,
  suggestions: Size,
) -> Contest? {
  claim (result is not none)
    == (can_stop_at(played.size, is_settled, hints)
      and every at, word in played { is_next(word, played[..at], book) })
  claim if result is some(resumed) {
    resumed.book == book
      and (resumed.played, resumed.is_settled, resumed.hints, resumed.suggestions)
        == (played, is_settled, hints, suggestions)
  }

  if not can_stop_at(played.size, is_settled, hints) { return none }
  for at, word in played {
    if not comes_next(word, played[..at], book) { return none }
  }

  Contest { book, played, is_settled, hints, suggestions }
}

fn comes_next(word: Word, before: [Word], book: [Word]) -> Bool {
  claim result == is_next(word, before, book)

  match before.size % 4 {
    0 => trading.refusal(word, before, book) is none
    1 => answers_to_latest(before, book).first() == word
    2 => rubys_lead(before, book) == word
    else => answers_to_latest(before, book).has(word)
  }
}

fn answers_to_latest(played: [Word], book: [Word]) -> List<Word> {
  trading.answers(played[played.size - 1], played[..played.size - 1], book)
}

fn rubys_lead(played: [Word], book: [Word]) -> Word? {
  trading.first_lead(:at_or_after(played[played.size - 1].letters.reversed()), played, book)
}

pub fn Contest.stage(self) -> Stage {
  if @is_settled { return :settled }
  if @played.size == 2 * round_count { return :finished }
  if @played.size % 2 == 0 { :leading } else { :answering }
}

pub fn Contest.round(self) -> Int {
  claim 1 <= result <= 6
  claim if @stage() == :leading { result % 2 == 1 }
  claim if @stage() == :answering { result % 2 == 0 }

  @played.size / 2 + Int(@stage() is :leading | :answering)
}

// Plays the player's lead, and Ruby's answer to it.
pub fn Contest.lead(edit self, word: Word) -> Bool {
  claim result == (old @stage() == :leading and may_lead(word, old @played, @book))
  claim if result {
    @stage() == :settled and @played[..@played.size - 1] == old @played + [word]
  } else {
    identical(self, old self)
  }

  claim @help() == old @help()

  if @stage() != :leading or trading.refusal(word, @played, @book) is not none { return false }
  answers = trading.answers(word, @played, @book)
  @played.extend([word, answers[0]])
  @is_settled = true
  true
}

pub fn Contest.answer(edit self, word: Word) -> Bool {
  claim result == old @allows_answer(word)
  claim if result {
    @stage() == :settled and @played == old @played + [word]
  } else {
    identical(self, old self)
  }

  claim @help() == old @help()

  if not @answers().has(word) { return false }
  @played.push(word)
  @is_settled = true
  true
}

spec fn Contest.allows_answer(self, word: Word) -> Bool {
  @stage() == :answering
    and may_answer(word, @played[@played.size - 1], @played[..@played.size - 1], @book)
}

// What the player may answer now, as Ruby would rank it.
fn Contest.answers(self) -> List<Word> {
  claim every word: Word { result.has(word) == @allows_answer(word) }

  if @stage() == :answering { answers_to_latest(@played, @book) } else { [] }
}

// Leaves a settled round. If the next is Ruby's, she leads.
pub fn Contest.go_on(edit self) -> Bool {
  claim result == (old @stage() == :settled)
  claim if result { @stage() != :settled } else { identical(self, old self) }
  claim @played.starts_with(old @played) and @played.size / 2 == (old @played).size / 2
  claim @help() == old @help()

  if not @is_settled { return false }
  if @played.size % 4 == 2 {
    @played.push(rubys_lead(@played, @book) else panic("the word book has leads for every round"))
  }

  @is_settled = false
  true
}

// Ruby's lead, if it's waiting for an answer. Only the allowed words are answers to it.
pub fn Contest.routine(self) -> Routine? {
  claim (result is not none) == (@stage() == :answering)
  claim if result is some(routine) {
    routine.word == @played.last()
      and (every phrase in routine.answers { phrase.size == 1 and @allows_answer(phrase[0]) })
      and every word in @book {
        if @allows_answer(word) { routine.answers.has([word]) }
      }
  }

  lead = try @played.last()
  allowed = @answers()
  prove every phrase: Phrase {
    if is_answer(phrase, lead, allowed) { phrase.size == 1 }
  } by {
    if is_answer(phrase, lead, allowed) { is_one_word(phrase, lead) }
  }

  prove every word in allowed { is_answer([word], lead, allowed) }
  Routine.set(lead, allowed)
}

// Among answers that suit the breaks equally well, hints take the first, which is Ruby's choice.
pub fn Contest.take_hint(edit self, edit board: Board) -> Hint? {
  require @routine() == board.routine
  claim (result is none) == ((old board).answer() is not none)
  claim identical(self, Contest { ..old self, hints: old @hints + Int(result is not none) })

  // The breaks are kept whenever an allowed answer has them, and one still does.
  claim if @can_finish(old board.pauses) {
    hints.keeps(board.pauses, old board.pauses) and @can_finish(board.pauses)
  }

  proof answers_are_allowed_words(self, board.routine)
  if board.answer() is not none { return none }
  hint = try hints.take_hint(edit board, "", [])
  @hints += 1
  hint
}

spec fn Contest.can_finish(self, pauses: [Pause]) -> Bool {
  any word in @book {
    @allows_answer(word) and hints.keeps(word_pauses(word), pauses)
  }
}

// Gives a lead for the player's letters, unless they're one already.
pub fn Contest.suggest(edit self, letters: List<Letter>) -> Word? {
  claim if result is some(word) {
    is_first_lead(word, :beginning_with(letters), @played, @book)
      and word.letters != letters
      and old @stage() == :leading
  }

  // Nobody pays for a suggestion while their word is allowed.
  claim if result is not none {
    not any word in @book { word.letters == letters and may_lead(word, @played, @book) }
  }

  // It's refused only if the letters are an allowed lead, or there's no lead at all.
  claim if result is none and @stage() == :leading {
    (any word in @book { word.letters == letters and may_lead(word, @played, @book) })
      or not any word in @book { may_lead(word, @played, @book) }
  }

  claim @played == old @played and @is_settled == old @is_settled and @hints == old @hints
  claim @suggestions == old @suggestions + Int(result is not none)

  if @stage() != :leading { return none }
  word = try trading.first_lead(:beginning_with(letters), @played, @book)
  if word.letters == letters { return none }
  prove every own in @book {
    if own.letters == letters { not may_lead(own, @played, @book) }
  } by {
    if own.letters == letters and word.letters.starts_with(letters) {
      trading.own_letters_come_first(word, own)
    }
  }

  @suggestions += 1
  word
}

pub fn Contest.help(self) -> Int { @hints + @suggestions }

// The settled rounds, as the scorecard lists them.
pub fn Contest.pairs(self) -> List<Pair> {
  claim result.size == @played.size / 2
  claim every at, pair in result {
    (pair.round, pair.lead, pair.answer) == (at + 1, @played[2 * at], @played[2 * at + 1])
      and pair.points == worth(pair.lead, pair.answer)
  }

  List.filled_by(@played.size / 2, at => {
    (lead, answer) = (@played[2 * at], @played[2 * at + 1])
    Pair { round: at + 1, lead, answer, points: trading.points(lead, answer) }
  })
}

pub fn Pair.is_led_by_player(self) -> Bool { @round % 2 == 1 }

pub fn Pair.players_word(self) -> Word {
  if @is_led_by_player() { @lead } else { @answer }
}

pub fn Pair.rubys_word(self) -> Word {
  if @is_led_by_player() { @answer } else { @lead }
}

pub fn Contest.player_total(self) -> Int {
  claim result == @pairs().sum(pair => if pair.round is 2 | 4 | 6 { Int(pair.points) } else { 0 })

  @pairs().filter(pair => not pair.is_led_by_player()).sum(pair => Int(pair.points))
}

pub fn Contest.ruby_total(self) -> Int {
  claim result
    == @pairs().sum(pair => if pair.round is 1 | 3 | 5 { Int(pair.points) } else { 0 })
      + @hints
      + @suggestions

  @pairs().filter(pair => pair.is_led_by_player()).sum(pair => Int(pair.points)) + @help()
}

// It's known as soon as the last round is settled.
pub fn Contest.outcome(self) -> Outcome? {
  claim (result is none) == (@played.size < 12)
  claim if result is some(outcome) {
    (outcome == :win) == (@player_total() > @ruby_total())
      and (outcome == :loss) == (@player_total() < @ruby_total())
  }

  if @played.size < 2 * round_count { return none }
  margin = @player_total() - @ruby_total()
  if margin > 0 { :win } else if margin < 0 { :loss } else { :tie }
}
