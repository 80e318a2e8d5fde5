// What the page says about the board.
import ./board { Verdict }
import ./morse { Pause }
import ./phrases
import ./routine

pub table pause_name(pause: Pause) -> Str {
  :no_break     => "no break"
  :letter_break => "letter break"
  :word_break   => "word break"
}

pub fn verdict_line(verdict: Verdict) -> Text {
  match verdict {
    :answer(phrase) => "{phrases.text_of(phrase)}! Same steps, different word."
    :blank => "Tap between two steps to end a letter. Tap there again to end a word."
    :not_a_letter(group) => "Steps {group.start + 1} to {group.end()} aren’t a letter yet."
    :same_letters => "Those are Ruby’s own letters. Move a break to spell something else."
    :too_many_words => "All real words, but the marquee holds only {routine.max_words}."
    :unknown_word(word) => "{word} isn’t in the word book."
  }
}
