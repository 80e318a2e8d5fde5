// The word book follows the word that's being spelled, unless something else is looked up.
import ./attempt { attempt }
import ./book
import ./game
import ./morse { Word }
import ./steps_view { Steps }

const most_shown = 60

pub view Book(attempt: attempt, how_many: Str) {
  var search = ""
  var only_fitting = false

  live prefix = if @search.is_blank() {
    attempt.board.word_so_far()
  } else {
    @search.trim().upper_ascii()
  }

  live matches = book.starting_with(game.book, @prefix)
    .filter(word => not @only_fitting or attempt.board.fits_word(word))

  task forget_search {
    restart on attempt.word

    @search = ""
  }

  fn place(word: Word) {
    attempt.place_word(word)
    @search = ""
  }

  <section class="book" aria-label="Word book">
    <header>
      <h2 class="eyebrow">"Word book"</h2>
      <input
        type="search"
        aria-label="Look up a word"
        placeholder="Find…"
        autocomplete="off"
        value={edit @search}
      />
      <label>
        <input type="checkbox" role="switch" checked={edit @only_fitting}/>"Only words that fit"
      </label>
    </header>
    <div class="entries" tabindex="0" role="group" aria-label="Words">
      if @prefix.is_empty() and not @only_fitting {
        <p class="invitation">
          "An answer is {how_many} of these {game.book.size.with_commas()} words. "
          "Spell a letter, and the book opens at the words that begin with it."
        </p>
      } else {
        <small class="tally">{tally(@matches.size, @prefix, @only_fitting)}</small>
        <ul>
          for word in @matches.first_items(most_shown) key word.text() {
            <li>
              if @only_fitting {
                <button class="entry plain" aria-label="Place {word.text()}" on.click={place(word)}>
                  <Entry word={word}/>
                </button>
              } else {
                <span class="entry"><Entry word={word}/></span>
              }
            </li>
          }
        </ul>
      }
    </div>
  </section>
}

view Entry(word: Word) {
  <b>{word.text()}</b>
  <Steps steps={word.steps}/>
}

fn tally(count: Int, prefix: Str, only_fitting: Bool) -> Text {
  var line = if count == 0 { "No words" } else { count.with_noun("word", "words") }
  if not prefix.is_empty() { line.add(" beginning with {prefix}") }
  if only_fitting { line.add(" to fit the steps here") }
  if count > most_shown { line.add(" (the {most_shown} shortest)") }
  line
}
