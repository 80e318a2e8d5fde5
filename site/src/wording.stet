// What the page says about the board.
import ./board { Verdict }
import ./hints { Hint }
import ./morse { Letter, Pause }
import ./phrases
import ./routine

pub table pause_name(pause: Pause) -> Str {
  :no_break     => "no break"
  :letter_break => "letter break"
  :word_break   => "word break"
}

pub fn verdict_line(verdict: Verdict) -> Text {
  match verdict {
    :answer(phrase) => "{phrases.text_of(phrase)}! Same steps, different word."
    :blank => "Tap between two steps to end a letter. Tap there again to end a word."
    :not_a_letter(group) => "Steps {group.start + 1} to {group.end()} aren’t a letter yet."
    :same_letters => "Those are Ruby’s own letters. Move a break to spell something else."
    :too_many_words => "All real words, but the marquee holds only {routine.max_words}."
    :unknown_word(word) => "{word} isn’t in the word book."
  }
}

pub fn hint_line(hint: Hint) -> Text {
  place = "after step {hint.gap + 1}"
  if Int(hint.now) > Int(hint.was) {
    return "Ruby winks, and puts a {pause_name(hint.now)} {place}."
  }

  change = if hint.now == :no_break { "is gone" } else { "is now a letter break" }
  "No answer has all those breaks, so the one {place} {change}."
}

pub fn misfit_line(letter: Letter) -> Text {
  "{letter.text()} doesn’t fit the next steps. The letters that do are lit in the chart."
}
