// The word book has the words that an answer may use. To add one, put it in book.txt, in
// alphabetical order.
import ./morse { Word }

const listing: Str = embed "book.txt"

// The page ships the text and reads it once, since the text is far smaller than the words' steps.
pub fn load_book() -> List<Word> {
  var words = List<Word>()
  for text in listing.words() {
    words.push(Word.parse(text) else panic("book.txt has a word that can't be danced"))
  }

  words
}

// The shortest words come first.
pub fn starting_with(book: [Word], prefix: Str) -> List<Word> {
  letters = morse.parse_letters(prefix) else return []
  book.filter(word => word.letters.starts_with(letters)).sorted_by(word => word.letters.size)
}
