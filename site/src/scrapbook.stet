// What's saved of dance-offs: the one that's under way, and the record of those that are over.
import json { Json }

import ./contest { Contest, Outcome }
import ./morse { Word, capital }

// This may have been written by hand, or with another word book. It has no points or totals, so
// they can't disagree with its words.
pub data Notes { played: List<Text>, is_settled: Bool, hints: Size, suggestions: Size }
Notes is Json

pub const blank_notes = Notes { played: [], is_settled: false, hints: 0, suggestions: 0 }

pub fn Notes.of(contest: Contest) -> Notes {
  Notes {
    played: contest.played.map(word => word.text()),
    is_settled: contest.is_settled,
    hints: contest.hints,
    suggestions: contest.suggestions,
  }
}

// Returns none if they break a rule.
pub fn Notes.resume(self, book: Frozen<List<Word>>) -> Contest? {
  Contest.resume(book, try parse_words(@played), @is_settled, @hints, @suggestions)
}

fn parse_words(texts: [Text]) -> List<Word>? {
  claim every words: List<Word> {
    if are_texts_of(texts, words) { result == words }
  }

  var parsed = List<Word>()
  for text in texts { parsed.push(try Word.parse(text)) }

  parsed
}

spec fn are_texts_of(texts: [Text], words: [Word]) -> Bool {
  texts.size == words.size
    and every at, word in words { texts[at].bytes == word.letters.map(capital) }
}

// A dance-off that has been played by the rules is never dropped or changed.
pub proof fn reads_back(contest: Contest) {
  claim if Notes.of(contest).resume(contest.book) returns resumed { resumed == contest }
}

pub data Record { wins: Size = 0, losses: Size = 0, ties: Size = 0 }
Record is Json

pub fn Record.add(edit self, outcome: Outcome) {
  match outcome {
    :win => @wins += 1
    :loss => @losses += 1
    :tie => @ties += 1
  }
}
