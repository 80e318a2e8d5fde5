# Same Steps, Different Word

A word game for two tap dancers on a wet sidewalk. Ruby dances a word in Morse code, with a toe click for a dot and a heel splash for a dash. You keep every step and move only the pauses, so that TAP becomes KEG, or BALLET becomes DEAR FEET. Both readings then go up on the marquee, and you dance them together. The page synthesizes all of its sound.

It's written in Stet. Stet's pages are experimental, and this one has been tried only in Chromium.

    stet run --watch    # serves it at http://127.0.0.1:8080 (needs Node 22.15 or later)
    stet release        # proves it, tests it, and writes the site to site/dist

## Playing

- **Tap between two steps** to end a letter, again to end a word, and once more to join them up. Drag a break to move it.
- **Or spell.** The Morse chart lights the letters that fit the next steps, and you can press or type them. Space ends a word, Backspace takes back the last letter, space or break, and Enter puts the answer in lights.
- **The word book** lists the words that begin with what you've spelled, and can be narrowed to those that fit the steps.
- **The playbill** has 18 routines. Any answer earns a silver star, and the one in the clue earns gold. Stars are saved in the browser.
- **Your own word** lets you tap out up to eight letters, set them as a routine, and copy a link for a friend.
- **Two words at most** is a switch by the count of found answers, for hunting just the short ones.
- **Dance-off** is six rounds against Ruby, in which you take turns to lead, and an answer scores for the breaks that it moves.

## The rules

1. **An answer has exactly the routine's dots and dashes, in the same order.** It's one to three words from the word book, or one or two while Two words at most is on, and it has to spell different letters, so AT ONE is no answer to ATONE. Answers that differ only by a space are distinct, so KIT TEN and KITTEN are two answers to CAKE.
2. **A routine is set only if it has another reading.** That goes for the playbill, a tapped word and a link alike. The routine's own word needn't be in the book, so a name will do.
3. **Hints keep your breaks whenever a solution can.** A hint may turn a letter break into a word break, which counts as keeping it. Your breaks come before the clue, so a hint may lead to another answer, even one that you've found. If no answer has all of them as they are, hints head for one that removes the fewest, and of those, one that shrinks the fewest word breaks to letter breaks. They do that before they add any. Hints may go on past an answer to the clued one, as from SEW to SEAT.
4. **A dance has the routine's steps in order, and rests only at breaks.** In a duet, both dancers rest wherever either has a break. A new dance replaces the one before, and is heard in step with its dancers, however many it has replaced.
5. **Only a real answer earns a star.** Saved answers are judged again as they're read, and each counts once. One that fails isn't shown, but stays saved, in case a later word book has its words.
6. **Space and Enter never press again what was clicked.** After a click, tap or drag in a routine or in Your own word, they do what they do after typing, and the page doesn't scroll. That goes for a button that you press and back out of too, wherever you let go. So Enter never changes your breaks, but puts an answer in lights, or goes on from one that's there. They do press a gap or a button that you've reached by Tab or the arrow keys, which go on from the gap that was last clicked. The search box, the word book's switch, the top bar and the playbill keep their keys. Only a fresh press of Enter plays a lead, sets a routine, puts an answer in lights or goes on, so holding it down does no more than pressing it once.
7. **Backspace and Take back take back one thing.** First is the routine's last letter, if it was spelled or placed from the word book in your latest move. It has no break, so none changes, and the status line says "Took back W." until the next move or dance, or until Two words at most is turned. Otherwise the last break becomes a letter break if it's a word break, and goes if it isn't. So a letter that fits, or a Space that ends a word, followed by Backspace, leaves your breaks as they were. Like any move, it takes an answer out of lights.
8. **Unfinished work lasts until a reload.** Each routine keeps its half-placed breaks while you try others, and Your own word keeps a half-tapped word. Neither is saved.
9. **The word book is the game's own, and lacks some real words.** It's site/src/vocabulary.txt, and has about 9,000 words of up to eight letters.
10. **A high-contrast theme shows all that's needed to play,** in the theme's own colors. The letters that fit are filled in, a hint's gap has a line above and below, and a dim button has a dashed edge. A gold star is filled, a silver one is half filled, and one that's unearned is empty. The stage keeps its colors.
11. **The top bar is wholly in view from 320 pixels up.** Its buttons go under the title if they don't fit beside it, and on a touch screen each is at least 44 pixels each way.

## The rules of Two words at most

1. **It's one setting for every routine, and every tab.** It's off at first, and is saved. While it's off, it changes nothing. A dance-off doesn't offer it, and ignores it.
2. **While it's on, no three-word answer goes in lights,** and the status line says that the switch is why. Hints, both numbers in "Found 1 of 32", the list of found answers and the answers on the playbill count only those of one or two words. The word book and How to play give that limit, and Your own word says how many of a word's readings it allows.
3. **Turning it on or off never costs a break, a star or a saved answer.** Three-word answers show again when it's off, and their stars stay all the while.
4. **It takes effect at once.** Turning it on takes a three-word answer out of lights, and stops its dance. A shorter answer stays in lights, and dances on. Turning it off puts nothing back in lights. Either way, the status line goes back to judging the board.
5. **It doesn't change which words can be set.** A word whose other readings all have three words is still a routine, so a friend's link still opens, and half-placed breaks can still be reached. While the switch is on, it says "Found 0 of 0", Hint is off, and the status line says to turn the switch off. No routine on the playbill is like that.
6. **After a click on it, Space and Enter go to the steps,** as they do after any button in a routine. Space turns it if you've reached it by Tab.

## The rules of a dance-off

1. **There are six rounds.** You lead the odd ones and Ruby the even, and the other dancer answers. Whoever's turn it is always has an allowed move.
2. **Every lead and answer is one word from the word book, and no word is played twice.** An answer has exactly its lead's steps, and a lead must have an allowed answer. After round 1, a lead begins with the latest answer's last letter, unless no such lead is left.
3. **An answer scores one for each gap where just one of the two words has a break.** Each Hint or Suggest gives Ruby one. The totals are those points, and nothing else.
4. **Ruby answers with the allowed word that scores most,** the alphabetically first on a tie. She leads with the first allowed lead at or after the latest answer spelled backward, or else with the first allowed lead.
5. **Your lead is entered as in Your own word.** One that isn't allowed is refused for the first of these: its first letter, not being in the book, having been played, or having no one-word answer left. Suggest fills in the first allowed lead that begins with your letters, counting one that's still being tapped, or else the first allowed lead. It's off while your word is allowed. Ruby's answer is secret until you play.
6. **Your answer is made as in any routine.** Hints count only allowed answers, and of those that suit your breaks equally well, they head for the one that Ruby would choose. Hint is off while the board is an allowed answer.
7. **A settled round can't be changed.** Encore repeats its duet, and scores nothing. Enter or the button goes on, even during the dance, and from round 6 it goes on to the finish. The result is shown as soon as round 6 is settled, and Enter does nothing at the finish.
8. **The record counts each finished dance-off once,** as round 6 is settled. Start over begins afresh at once, and records nothing.
9. **The dance-off and the record are saved, and every tab shares them.** Half-placed breaks and a half-tapped lead last until a reload. A saved dance-off is played through again as it's read, Ruby's choices included. If it breaks a rule, it's dropped, and the page says so until your next move. That can follow a change to the word book. The record is kept.
10. **A dance-off never touches stars, found answers, other routines' breaks or Your own word.**

## What's proved

The proofs cover the game's rules, for any word and any word book. That the page gives those rules the right board, switch setting, clue and saved data, and shows what they say, is only tested. Nor do the proofs rule out a panic, except in working out a routine's hint.

**In a routine**

- **Answers.** The search finds every phrase of one to three words from the book that has the routine's steps and different letters, and nothing else. A word can be a routine just when it has such an answer (phrases.stet, routine.stet).
- **Letters.** No two letters have the same steps. The board reads as the chart says, with a space at each word break and a question mark for steps that aren't a letter. There's just one way to place the breaks for a given phrase (morse.stet, reading.stet).
- **The board.** No move changes its steps. It's accepted just when it spells an answer (board.stet).
- **Backspace** after a letter that fits, or a Space that ends a word, leaves your breaks exactly as they were. Taking back the routine's last letter changes no break. Otherwise only the last break changes: a word break shrinks to a letter break, and a letter break goes (board.stet).
- **A hint** changes just the gap that it names. There's always one unless the board is an answer, and Hint is on just when there's one to take (hints.stet).
- **Hints keep your breaks.** If some answer has them all, a hint keeps them all, and leaves such an answer within reach. If none has, a hint removes or shrinks a break that's in the way. It never removes one while some answer has a break, of either kind, wherever you have one (hints.stet).
- **Pressing Hint until it's off** always ends at an answer. That answer removes as few of your breaks as any would, and then shrinks as few (hints.stet).
- **Two words at most.** While it's on, just the answers of one or two words are accepted, counted, listed and hinted at. If there are none, there's no hint. The switch is given as the reason for a refusal just when the board spells a three-word answer. While it's off, no answer is left out (routine.stet, board.stet, hints.stet, progress.stet).
- **Stars.** A saved answer counts just when it really answers its routine, and never twice. A routine has gold just when its clued answer counts, and no star just when no answer does. Saving an answer loses no other (progress.stet).

**In a dance**

- **The timing.** The steps come in order, with one beat for a dot and two for a dash. The dancers rest for four beats where either has a word break, otherwise for two where either has a letter break, and nowhere else (score.stet).
- **The sounds that are cued** have a toe for each dot and a heel for each dash, in order and on their beats, for each dancer who's dancing. There are no other toes or heels (soundtrack.stet).

**In a dance-off**

- **The words.** Only allowed words are played, none twice, and Ruby's are the ones that her rules choose. Yours is accepted just when it's allowed and it's your turn. No move changes a word that has been played (trading.stet, contest.stet).
- **Whoever's turn it is has an allowed move,** if the word book has six different runs of steps that each spell two words. That this book has them is tested (proofs/contest.stet).
- **The totals.** An answer scores one for each gap where just one word has a break. Each total is that dancer's answers, plus one to Ruby for each hint or suggestion. After six rounds, the higher total wins (contest.stet).
- **Hints.** The board accepts just the allowed answers, and there's a hint unless it spells one. If an allowed answer has all your breaks, a hint keeps them, and leaves such an answer within reach (contest.stet). That the hint you pay for brings you nearer to an answer, and gives up as few breaks as it can, is only tested.
- **Suggest** gives the first allowed lead that begins with your letters, or else the first of all. If your word is already allowed, it gives nothing and costs nothing (contest.stet).
- **A saved dance-off** is taken up only if its words keep the rules. One that was played by the rules comes back unchanged, as long as the word book is the same (contest.stet, scrapbook.stet).

## What's only tested

- That the chart is International Morse code, and that the word book is in order, with no word twice. Of its spelling, only the doubled consonant before ED and ING is tested.
- Which gaps the other moves change. Every answer on the playbill is spelled by letters, and placed by words, and so is every run of letters that has STEP's steps.
- That the board holds the right last letter after a word is placed, that other moves drop it, and that Backspace names it. Each of those runs of letters is taken back a key at a time.
- That the search lists no answer twice, which the total in "Found 1 of 5" relies on.
- That a routine keeps its breaks while you're elsewhere on the page, and that keys held with Alt, Ctrl or Meta are left to the browser.
- What Space and Enter do after a click. That's tried on every button of HAT, from three boards, and in Your own word. Taps, drags, dim buttons and scrolling are tried in Chromium. test/backing_out.py backs out of the controls on each screen that has steps, inside the window and outside it.
- That a held Enter plays nothing. It's held on the steps and the main buttons of eight scenes, each with words ready to play.
- The reason that's given for a board that isn't an answer, on all 6,561 ways to break STEP.
- Which answer hints prefer, of those that suit your breaks equally well. That's tried on every routine of the playbill. That a run of hints changes no gap twice is tried on STEP alone.
- That each clue on the playbill is to a real answer, and that a link is held to the limits of a tapped word.
- Which side each dancer is heard from. The notes that ring for letters, and the dancers' poses, on generated duets.
- All that's drawn, said and saved, the count of stars, and which routine comes next. Page tests play the whole show, and read back the steps, brackets, marquee, chart, word book, playbill and stars. After each event, they also check that only an answer stays in lights.
- That the switch is saved, takes three words out of lights and stops their dance, and leaves breaks, stars, saved answers and a dance-off alone. Random moves on CAKE, with a second tab turning the switch too, are compared with a plain list. After each event in any page test, no three words may be in lights while it's on.
- In a dance-off, which reason a refused word is given, and that hints reach an allowed answer, give up the fewest breaks, and head for Ruby's choice among answers that suit your breaks equally well. The hints are tried from every set of letter breaks on four of her leads. Generated dance-offs are compared with a slow referee that shares no rule with the game.
- That the record counts a dance-off once, that two tabs play the same one, that stars and other breaks are left alone, and that each stage fits 360 pixels. A browser can't lock its storage, so two tabs that move within a few milliseconds could still lose a move or count a finish twice.
- That the top bar fits, at widths from 320 to about 1,400 pixels, with a finger and with a mouse, and that no screen slides sideways at 320.
- What shows in a high-contrast theme. test/contrast.py reads the steps, gaps, chart and stars from Chromium's pixels, in its emulated dark and light themes. On each screen, it checks that every shape of the ordinary look still stands out.
- That cues become sound. test/sound.py renders Ruby's first solo from the built page in Chromium, and finds each toe and heel on its beat and on her side. It renders the first duet too, and finds the steps on both sides, the bass and the fanfare, and no clipping. Of the other instruments, a test checks only that Chromium accepts them. No test judges whether they sound good.
- That a replaced or stopped dance doesn't hold up the next. test/replaced_dances.py checks, through Encores and random presses, that its sources are stopped and that at most one such dance is left connected. slow/encores.py times the last of up to 300 Encores by the audio clock.

## What's checked at run time

- That a duet's two readings have the same steps, and that a move names a gap that exists. If not, that one event ends in a panic.
- That a dance-off's hint is taken on the board for Ruby's latest lead, and that a suggested word is short enough to tap out.

## The code

It's all in site/src, and the longer lemmas are in site/src/proofs. `stet prove --thorough` and `stet test --thorough --scripts` check it. The scripts need Python 3 and Chromium. slow/encores.py takes two minutes of real time, so it's run by hand: `stet build && SITE=site/tmp/site slow/encores.py`.

| Part | Files |
|-|-|
| The rules | morse, vocabulary, phrases, routine, reading, board, hints, draft, playbill, progress |
| A dance-off's rules | trading says which words may be played, contest plays the rounds, and scrapbook is what's saved |
| The dance | score times the steps. choreography and poses turn it into movement, and soundtrack into cues |
| The sound | speakers, instruments |
| The state | game, rehearsal, dance_off, show, links. The show and a dance-off each have an attempt, which is a board with its moves. Your own word and a dance-off each have a tapping |
| The views | app, wording, bulbs, keyboard, and each file that ends in _view |

The page uses Stet's look, icons, dialog, toasts and list_keys, and extra/data_table for the scorecard. It leaves these parts, which might seem to fit:

- extra/data_table for the chart and the playbill, since one is a keypad and the other a menu, with nothing to sort or filter.
- widgets/combobox, since the word book follows the board without any typing, and most of its entries are only to be read.
- widgets/shortcuts, since the keys here type letters and steps, and aren't commands to list in a palette.
- extra/sortable, since a break slides between steps that must never be reordered.
