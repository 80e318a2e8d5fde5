// What the page says about the board.
import ./board { Verdict }
import ./hints { Hint }
import ./morse { Letter, Pause }
import ./phrases
import ./routine

pub table pause_name(pause: Pause) -> Str {
  :no_break     => "no break"
  :letter_break => "letter break"
  :word_break   => "word break"
}

// `clued` is the answer that the clue describes, if there's a clue.
pub fn verdict_line(verdict: Verdict, clued: Text?) -> Text {
  match verdict {
    :answer(phrase) => answer_line(phrases.text_of(phrase), clued)
    :blank => "Tap between two steps to end a letter. Tap there again to end a word."
    :not_a_letter(group) => "Steps {group.start + 1} to {group.end()} aren’t a letter yet."
    :same_letters => "Those are Ruby’s own letters. Move a break to spell something else."
    :too_many_words => "All real words, but the marquee holds only {routine.max_words}."
    :unknown_word(word) => "{word} isn’t in the word book."
  }
}

fn answer_line(answer: Str, clued: Text?) -> Text {
  if clued is some(best) and best != answer {
    return "{answer} works! The clue is to a different answer."
  }

  "{answer}! Same steps, different {if answer.has(' ') { "words" } else { "word" }}."
}

pub fn hint_line(hint: Hint) -> Text {
  place = "after step {hint.gap + 1}"
  if Int(hint.now) > Int(hint.was) {
    return "Ruby winks, and puts a {pause_name(hint.now)} {place}."
  }

  change = if hint.now == :no_break { "is gone" } else { "is now a letter break" }
  "No answer has all those breaks, so the one {place} {change}."
}

pub fn misfit_line(letter: Letter) -> Text {
  "{letter.text()} doesn’t fit the next steps. The letters that do are lit in the chart."
}

pub fn taken_back_line(letter: Letter) -> Text { "Took back {letter.text()}." }
