# Same Steps, Different Word

A word game for two tap dancers on a wet sidewalk. Ruby dances a word in Morse code, with a toe click for a dot and a heel splash for a dash. You keep every step and move only the pauses, so that TAP becomes KEG, or BALLET becomes DEAR FEET. Both readings then go up on the marquee, and you dance them together. The page synthesizes all of its sound.

It's written in Stet. Stet's pages are experimental, and this one has been tried only in Chromium.

    stet run --watch    # serves it at http://127.0.0.1:8080 (needs Node 22.15 or later)
    stet release        # proves it, tests it, and writes the site to site/dist

## Playing

- **Tap between two steps** to end a letter, again to end a word, and once more to join them up. Drag a break to move it.
- **Or spell.** The Morse chart lights the letters that fit the next steps, and you can press or type them. Space ends a word, Backspace takes back a break, and Enter puts the answer in lights.
- **The word book** lists the words that begin with what you've spelled, and can be narrowed to those that fit the steps.
- **The playbill** has 18 routines. Any answer earns a silver star, and the one in the clue earns gold. Stars are saved in the browser, but half-placed breaks aren't.
- **Your own word** lets you tap out up to eight letters, set them as a routine, and copy a link for a friend.

## The rules

1. **An answer has exactly the routine's dots and dashes, in the same order.** It's one to three words from the word book, and it has to spell different letters, so AT ONE is no answer to ATONE.
2. **A routine is set only if it has another reading.** That goes for the playbill, a tapped word and a link alike. The routine's own word needn't be in the book, so a name will do.
3. **Hints keep your breaks whenever a solution can.** A letter break that grows into a word break counts as kept. Your breaks come before the clue, so a hint may lead to another answer, even one that you've found. If no answer has all of them, hints head for one that loses the fewest, and remove a break before they add any.

The word book, site/src/vocabulary.txt, has about 9,000 words of up to eight letters. It was written for this game, and will be missing some real ones.

## What's proved

These hold for any word and any vocabulary. They're about calls that return, and don't rule out a panic.

- The search finds every phrase of up to three known words that has the routine's steps and different letters, and nothing else. A word is refused only if there's no such phrase, and no routine can exist without one (phrases.stet, routine.stet).
- No move on the board changes its steps, and grouping them into letters loses none. The board is judged an answer just when its breaks are those of one of the routine's answers (board.stet, reading.stet).
- If some answer has all your breaks, they're all still there after a hint, and some answer still has them all. A hint changes just the one gap that it names, and there's always a hint unless the board is already an answer (hints.stet).
- No two letters have the same steps (morse.stet).

## What's only tested

- That the chart is International Morse code, and that the breaks worked out for a phrase really spell it. The claims about the board and hints rely on that. A test compares the verdict with the letters shown, for all 6,561 ways to break STEP.
- That repeated hints reach an answer, on those same boards, and which answer they prefer.
- That each clue on the playbill is to a real answer.
- All that's drawn, said and saved. Page tests play the whole show, and read back the steps, brackets, marquee, chart, word book and stars.
- Which sounds are played on which beats, and that Chromium accepts them. No test judges how they sound.

## The code

It's all in site/src.

| Part | Files |
|-|-|
| The rules | morse, vocabulary, phrases, routine, reading, board, hints, draft, playbill, progress |
| The dance | score times the steps. choreography and poses turn it into movement, and soundtrack into cues |
| The sound | speakers, instruments |
| The state | game, rehearsal, show, links |
| The views | app, wording, bulbs, and each file that ends in _view |

The page uses Stet's look, icons, dialog, toasts and list_keys. It leaves these parts, which might seem to fit:

- extra/data_table, since the chart is a keypad and the playbill a menu, with nothing to sort or filter.
- widgets/combobox, since the word book follows the board without any typing, and most of its entries are only to be read.
- widgets/shortcuts, since the keys here type letters and steps, and aren't commands to list in a palette.
- extra/sortable, since a break slides between steps that must never be reordered.
