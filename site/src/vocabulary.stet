// The words that an answer may use. To add one, put it in vocabulary.txt, in alphabetical order.
import ./morse { Word }

const listing: Str = embed "vocabulary.txt"

// The page ships the text and reads it once, since the text is far smaller than the words' steps.
pub fn load() -> List<Word> {
  var words = List<Word>()
  for text in listing.words() {
    words.push(Word.parse(text) else panic("vocabulary.txt has a word that can't be danced"))
  }

  words
}

// The shortest words come first.
pub fn starting_with(words: [Word], prefix: Str) -> List<Word> {
  letters = morse.parse_letters(prefix) else return []
  words.filter(word => word.letters.starts_with(letters)).sorted_by(word => word.letters.size)
}
