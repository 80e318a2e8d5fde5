# Same Steps, Different Word

This is a word game for two tap dancers on a wet sidewalk. Ruby dances a word in Morse code, with a toe click for a dot and a heel splash for a dash. You keep every step and move only the pauses, so that TAP becomes KEG, or BALLET becomes DEAR FEET. Both readings then go up on the marquee, and you dance them together. You needn't know Morse code, since a chart and a word book are beside you.

It's a web page that's written in Stet. It has no server of its own, and synthesizes all of its sound.

## Play a first routine

You need Stet, and Node 22.15 or later. Start the page from this folder:

    stet run --watch

1. Open http://127.0.0.1:8080, and press **Start the show**. On a first visit, Ruby dances TEA, whose steps are `- . . -`. The clue is "It catches a falling acrobat (3)".
2. Click the gap after the second step, to end a letter there. The page says "NA isn’t in the word book."
3. Click the gap after the third step. It says "NET! Same steps, different word."
4. Press **Put it in lights**. TEA and NET light up on the marquee as you dance them together. You have a gold star, and the count says "Found 1 of 1".

A second click on a gap ends a word, and a third takes the break away. You can also drag a break, or spell by pressing or typing the letters that are lit in the chart. Space ends a word, Backspace takes something back, and Enter puts the answer in lights. The word book lists the words that begin with what you've spelled, and Hint helps if you're stuck.

The top bar has three ways to go on. **Playbill** lists the 18 routines. **Your own word** lets you tap out up to eight letters, set them as a routine, and copy a link for a friend. **Dance-off** is six rounds against Ruby. In any routine, the switch **Two words at most** lets you hunt just the short answers.

## What's proved

The proofs cover the game's rules, for any word and any word book.

- **Answers.** The search finds every answer and nothing else, and a word can be a routine just when it has one. The board reads as the chart says, no move changes its steps, and it's accepted just when it spells an answer.
- **Backspace** takes back just one thing. After a letter that fits, or a Space that ends a word, it leaves your breaks exactly as they were.
- **Hints in a routine** each change just the gap that they name, and keep your breaks if some answer has them all. Pressing Hint until it's off ends at an answer that removes as few of your breaks as any would, and then shrinks as few.
- **Two words at most,** while it's on, has just the shorter answers accepted, counted, listed and hinted at. If there are none, there's no hint. It's blamed for a refusal just when the board spells a three-word answer.
- **Stars.** A saved answer counts just when it's a real one, and never twice. A routine has gold just when its clued answer counts, and no star just when none does. Saving an answer loses no other.
- **A dance** has its steps in order, and rests only at breaks. A toe is cued for each dot and a heel for each dash, on its beat, and there are no others.
- **A dance-off** has only allowed words, none is played twice, and no move changes one. Yours is accepted just when it's allowed and it's your turn. Ruby's words, the suggestions, the totals and the winner follow the rules. A hint keeps your breaks if an allowed answer has them all. Whoever's turn it is has a move, if the book has six different runs of steps that each spell two words.
- **A saved dance-off** is taken up only if it keeps the rules, and one that was played by them comes back unchanged while the word book is the same.

## What's only tested

Everything that the page draws, says, plays and saves is only tested, and so are the keys, the layout and high contrast. That includes giving the proved rules the right board, switch setting, clue and saved data. Page tests play the whole show and whole dance-offs, in one tab and in two. Scripts read Chromium's pixels, and find the steps in the sound that it renders.

These parts of the rules are only tested too:

- The chart is International Morse code, each clue is to a real answer, and the word book is in order and has those six runs of steps.
- Clicking, dragging, spelling and placing a word change the right gaps, and leave the right letter to take back.
- The search lists no answer twice, which "Found 1 of 5" relies on.
- A board or a lead is refused for the right reason, and hints prefer the right answer among those that suit your breaks equally well.
- The hints that you pay for in a dance-off reach an answer, and give up as few breaks as they can. Dance-offs are compared with a slow referee that shares no rule with the game.

The proofs don't rule out a panic, except in working out a routine's hint. A few things are checked as the page runs, such as that a duet's readings have the same steps, and that a dance-off's hint is for Ruby's latest lead. If one fails, that one event ends in a panic.

## Known limits

- Stet's pages are experimental, and this one has been tried only in Chromium. No test judges whether it sounds good.
- The word book is the game's own, and lacks some real words. It has about 9,000 of up to eight letters, whose spelling is hardly tested. Changing it can drop a saved dance-off.
- A browser can't lock its storage, so two tabs that move within a few milliseconds could lose a move or count a finish twice.
- A reload loses the breaks or the word that a dance-off's help gave you, and Ruby keeps the points.

## The rules

1. **An answer has exactly the routine's dots and dashes, in the same order.** It's one to three words from the word book, and has to spell different letters, so AT ONE is no answer to ATONE. Answers that differ only by a space are distinct, as KIT TEN and KITTEN are for CAKE.
2. **A routine is set only if it has another reading,** whether it's from the playbill, a tapped word or a link. Its own word needn't be in the book, so a name will do.
3. **Hints keep your breaks whenever a solution can,** and turning a letter break into a word break counts as keeping it. If no answer has them all, hints head for one that removes the fewest and then shrinks the fewest, and do that before they add any. Your breaks come before the clue, so hints may lead to another answer, even one that you've found. They may go on past an answer to the clued one, as from SEW to SEAT.
4. **Backspace and Take back take back one thing.** First is the routine's last letter, if your latest move spelled or placed it. That changes no break, so the page says "Took back W." until the next move, dance or turn of the switch. Otherwise the last break shrinks if it's a word break, and goes if it isn't. Like any move, this takes an answer out of lights.
5. **Only a real answer earns a star,** which is gold for the clued one and silver for any other. Saved answers are judged again as they're read, and each counts once. One that fails isn't shown, but stays saved for a later word book.
6. **Two words at most keeps three-word answers out of lights,** and the status line says that it's why. It's off at first, and is one setting for every routine. Hints, both numbers in "Found 1 of 32", the found list and the playbill's answers leave out what it bars. The word book and How to play give the limit, and Your own word says how many readings it allows. A word with only three-word answers can still be set, though none is on the playbill. It then has "Found 0 of 0" and no Hint, and the page says to turn the switch off.
7. **Turning the switch takes effect at once, and never costs a break, a star or a saved answer.** Turning it on takes three words out of lights and stops their dance, while a shorter answer dances on. Turning it off puts nothing back in lights. Either way, the status line goes back to judging the board.
8. **A dance-off has six rounds.** You lead the odd ones and Ruby the even, and the other dancer answers with the same steps. Each plays one word from the book, and no word is played twice. A lead must have an allowed answer. After round 1, it begins with the latest answer's last letter, unless no such lead is left, so there's always a move.
9. **An answer scores one for each gap where just one of the two words has a break.** Each Hint or Suggest gives Ruby one, nothing else scores, and the higher total wins.
10. **Ruby answers with the allowed word that scores most,** the alphabetically first on a tie, and keeps it secret until you play. She leads with the first allowed lead at or after the latest answer spelled backward, or else the first of all.
11. **You tap out a lead as in Your own word, and answer as in any routine.** A lead is refused for the first of these: its first letter, not being in the book, having been played, or having no one-word answer left. Suggest fills in the first allowed lead that begins with your letters, counting one that's still being tapped, or else the first of all. Hints count only allowed answers, and head for Ruby's choice among those that suit your breaks equally well. Suggest and Hint are off while your word is allowed.
12. **A settled round can't be changed.** Encore repeats its duet, and Enter or the button goes on, even during the dance. As round 6 is settled, the result is shown and the record counts it, once. The finish comes next, where Enter does nothing. Start over begins afresh at once, and records nothing.
13. **A dance-off stands apart from the show.** It doesn't offer or heed the switch, and never touches stars, found answers, other routines' breaks or Your own word.
14. **Found answers, the switch, Mute, the dance-off and its record are saved, and every tab shares them.** A saved dance-off is played through again as it's read, Ruby's choices included. If it breaks a rule, it's dropped, the page says so until your next move, and the record is kept. Each routine keeps its half-placed breaks while you're elsewhere on the page, and a half-tapped word is kept too, but only until a reload.
15. **A dance has the routine's steps in order, and rests only at breaks.** In a duet, both dancers rest wherever either has a break. A new dance replaces the one before, and is heard in step with its dancers, however many it has replaced.
16. **Space and Enter never press again what was clicked.** After a click, tap or drag, even on Two words at most, they do what they do after typing, and the page doesn't scroll. So Enter never changes your breaks, but puts an answer in lights, or goes on from one that's there. That goes for a button that you press and back out of too, wherever you let go. But pressing a gap and sliding away still counts as a click on it, unless it drags a break. The search box, the word book's switch, the top bar and the playbill keep their keys.
17. **Space and Enter do press a gap or a button that you've reached by Tab or the arrow keys,** and Space turns a switch. The arrows go on from the gap that was last clicked. Only a fresh press of Enter plays a lead, sets a routine, puts an answer in lights or goes on, so holding it does no more than pressing it once. A key with Alt, Ctrl or Meta is left to the browser.
18. **A high-contrast theme shows all that's needed to play,** in the theme's own colors, apart from the stage. The letters that fit are filled in, a hint's gap has a line above and below, and a dim button has a dashed edge. A gold star is filled, a silver one is half filled, and one that's unearned is empty.
19. **The top bar is wholly in view from 320 pixels up.** Its buttons go under the title if they don't fit beside it, and on a touch screen each is at least 44 pixels each way.

## The code

    stet prove --thorough              # proves the claims
    stet test --thorough --scripts     # runs the tests, whose scripts need Python 3 and Chromium
    stet release                       # proves it, tests it, and writes the site to site/dist

The program is in site/src, with the longer lemmas in proofs/ and the words in book.txt. The dancers are `ruby` and `player`, and a *lead* is a word that's danced for the other to answer.

| Part | Files |
|-|-|
| The rules | morse, book, phrases, routine, reading, board, hints, draft, playbill, progress |
| A dance-off's rules | trading says which words may be played, contest plays the rounds, and scrapbook is what's saved |
| The dance | score times the steps. choreography and poses turn it into movement, and soundtrack into cues |
| The sound | instruments builds each sound, and speakers plays and stops a dance's |
| The state | game, rehearsal, dance_off, show, links. An attempt is a board with its moves, and a tapping is a word that's being tapped out |
| The views | app, wording, bulbs, each file that ends in _view, and keyboard, which says who gets the keys |

A file's tests are beside it, and those that span several files are named for their subject, as layout.tests and held_enter.tests are. The page tests share the helpers in player.tests. The scripts in test/ drive Chromium through test/browser/chromium.py. So does slow/encores.py, which takes two minutes and is run by hand: `stet build && SITE=site/tmp/site slow/encores.py`.

The page uses Stet's look, icons, dialog, toasts and list_keys, and extra/data_table for the scorecard. It leaves these parts, which might seem to fit:

- extra/data_table isn't used for the chart or the playbill, since one is a keypad and the other a menu, with nothing to sort or filter.
- widgets/combobox isn't used, since the word book follows the board without any typing, and most of its entries are only to be read.
- widgets/shortcuts isn't used, since the keys here type letters and steps, and aren't commands to list in a palette.
- extra/sortable isn't used, since a break slides between steps that must never be reordered.
