import ./morse { Word }

pub fn word(text: Str) -> Word { Word.parse(text) else panic("{text} isn't a word") }

pub fn words(text: Str) -> List<Word> { text.words().list().map(part => word(part)) }
