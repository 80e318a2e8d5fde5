// The routines in the show. Any answer to one counts, but each has a clue to its best.

pub table Act | label: Str | title: Str {
  first       | "Act I"    | "Curtain Up"
  second      | "Act II"   | "The Downpour"
  third       | "Act III"  | "Two-Word Finale"
}

pub data Number { act: Act, key word: Text, answer: Text, clue: Text }

fn number(act: Act, word: Str, answer: Str, clue: Str) -> Number {
  Number { act, word, answer, clue }
}

pub const numbers: List<Number> = [
  number(:first, "TEA", "NET", "It catches a falling acrobat"),
  number(:first, "HAT", "SEAT", "Your ticket buys you one"),
  number(:first, "STEP", "STUN", "Leave the audience speechless"),
  number(:first, "WATER", "WETTER", "What we get, the longer we stay out here"),
  number(:first, "CAKE", "KITTEN", "Small, soft and always underfoot"),
  number(:first, "DREAM", "DRUM", "It takes a beating every night"),
  number(:second, "TANGO", "TEMPO", "The bandleader sets it"),
  number(:second, "DIVA", "THEFT", "Stealing the show, strictly speaking"),
  number(:second, "HABIT", "SUNSET", "The last show of the day, out west"),
  number(:second, "HAMMER", "SUMMER", "When the living is easy"),
  number(:second, "CRUEL", "TRAVEL", "Take the show on the road"),
  number(:second, "WINTERS", "WEALTH", "What no hoofer ever got from hoofing"),
  number(:third, "SING", "SUE ME", "“You don’t like it? So call a lawyer!”"),
  number(:third, "DEBUT", "TIE THEM", "Advice to a dancer with loose laces"),
  number(:third, "DANCE", "NEAT END", "A tidy finish"),
  number(:third, "MUSIC", "MINI INN", "A very small hotel"),
  number(:third, "BALLET", "DEAR FEET", "How a dancer begins a letter of apology"),
  number(:third, "SPLASH", "SAD DASH", "A gloomy sprint"),
]

pub fn find(word: Str) -> Number? { numbers.first_where(number => number.word == word) }

pub fn Number.position(self) -> Int { (numbers.find(self) else panic("it's on the bill")) + 1 }

// The number of letters in each word of the answer, as a crossword gives it.
pub fn Number.lengths(self) -> Text { @answer.words().list().map(word => "{word.size}").join(", ") }
