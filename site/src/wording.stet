// What the page says about the board, and about a dance-off.
import ./board { Verdict }
import ./contest { Outcome, Pair }
import ./hints { Hint }
import ./morse { Letter, Pause, Word }
import ./phrases
import ./routine { Limit }
import ./scrapbook { Record }
import ./trading { Refusal }

pub const limit_label = "Two words at most"

pub table how_many_words(limit: Limit) -> Str {
  :three_words => "one to three"
  :two_words   => "one or two"
}

pub table pause_name(pause: Pause) -> Str {
  :no_break     => "no break"
  :letter_break => "letter break"
  :word_break   => "word break"
}

// `clued` is the answer that the clue describes, if there's a clue.
pub fn verdict_line(verdict: Verdict, clued: Text?, limit: Limit = :three_words) -> Text {
  match verdict {
    :answer(phrase) => answer_line(phrases.text_of(phrase), clued)
    :blank => "Tap between two steps to end a letter. Tap there again to end a word."
    :not_a_letter(group) => "Steps {group.start + 1} to {group.end()} aren’t a letter yet."
    :over_the_limit(phrase) => "{phrases.text_of(phrase)} would work, but “{limit_label}” is on."
    :same_letters => "Those are Ruby’s own letters. Move a break to spell something else."
    :too_many_words => "All real words, but the marquee holds only {limit.words}."
    :unknown_word(word) => unknown_line(word)
  }
}

pub fn no_short_answer_line(lead: Word) -> Text {
  "Every answer to {lead.text()} has three words. Turn off “{limit_label}” to find one."
}

fn answer_line(answer: Str, clued: Text?) -> Text {
  if clued is some(best) and best != answer {
    return "{answer} works! The clue is to a different answer."
  }

  "{answer}! Same steps, different {if answer.has(' ') { "words" } else { "word" }}."
}

pub fn hint_line(hint: Hint) -> Text {
  place = "after step {hint.gap + 1}"
  if Int(hint.now) > Int(hint.was) {
    return "Ruby winks, and puts a {pause_name(hint.now)} {place}."
  }

  change = if hint.now == :no_break { "is gone" } else { "is now a letter break" }
  "No answer has all those breaks, so the one {place} {change}."
}

pub fn misfit_line(letter: Letter) -> Text {
  "{letter.text()} doesn’t fit the next steps. The letters that do are lit in the chart."
}

pub fn taken_back_line(letter: Letter) -> Text { "Took back {letter.text()}." }

// `latest` is the latest answer, if there has been one.
pub fn lead_heading(latest: Word?, needed: Letter?) -> Text {
  if needed is some(letter) { return "Your lead. It must begin with {letter.text()}." }
  spent = latest?.letters.last() else return "Your lead. Any letter will do."
  "Your lead. None with {spent.text()} is left, so any letter will do."
}

pub fn lead_line(lead: Word?, refusal: Refusal?) -> Text {
  text = lead?.text()
    else return "Tap out a word. Ruby will answer it, and score for each break that she moves."
  reason = refusal else return "{text} can be played. What will Ruby make of it?"
  match reason {
    :wrong_letter(needed) => "{text} has the wrong first letter. This lead needs {needed.text()}."
    :not_in_book => unknown_line(text)
    :already_played => played_line(text)
    :no_answer_left => "{text} has no one-word answer left."
  }
}

// `text` is what the board spells, and the last word that has been played is its lead.
pub fn reply_line(verdict: Verdict, text: Str, played: [Word]) -> Text {
  match verdict {
    :answer([word]) => "{text} would score {trading.points(played[played.size - 1], word)}."
    :blank => "Tap between two steps to end a letter. The more breaks you move, the more you score."
    :not_a_letter(_) => verdict_line(verdict, none)
    _ if text.has(' ') =>
      "{text} is {text.words().list().size} words, and an answer here is just one."
    :unknown_word(_) => unknown_line(text)

    // This is one word from the book, with the lead's steps, so it would be an answer if it hadn't
    // been played. The board says :same_letters of the lead, and :too_many_words of any other.
    :same_letters | :too_many_words => played_line(text)
    :answer(_) | :over_the_limit(_) => panic("a phrase of several words has a space in it")
  }
}

fn unknown_line(word: Str) -> Text { "{word} isn’t in the word book." }

fn played_line(word: Str) -> Text { "{word} has already been played." }

pub fn settled_heading(pair: Pair) -> Text {
  who = if pair.is_led_by_player() { "Ruby answers" } else { "You answer" }
  "{who} {pair.answer.text()} for {pair.points}."
}

// `moved` has the gaps where just one of the words has a break.
pub fn settled_line(pair: Pair, moved: [Int]) -> Text {
  var steps = moved.map(gap => "{gap + 1}")
  last = steps.pop() else panic("two words with the same steps have different breaks")
  places = if steps.is_empty() { "step {last}" } else { "steps {steps.join(", ")} and {last}" }
  "{pair.answer.text()} scores {pair.points}, as just one word has a break after {places}."
}

pub fn moved_label(gap: Int, is_rubys: Bool) -> Text {
  "After step {gap + 1}: only {if is_rubys { "Ruby has" } else { "you have" }} a break"
}

pub fn result_line(outcome: Outcome, player: Int, ruby: Int) -> Text {
  match outcome {
    :win => "You win by {player} to {ruby}!"
    :loss => "Ruby wins by {ruby} to {player}."
    :tie => "It’s a tie, at {player} all!"
  }
}

pub fn record_line(record: Record) -> Text {
  wins = record.wins.with_noun("win", "wins")
  losses = record.losses.with_noun("loss", "losses")
  "Your record: {wins}, {losses}, {record.ties.with_noun("tie", "ties")}"
}
