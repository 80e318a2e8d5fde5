# Reviews

## 2027-01-09, second review, of 79e4151

**Three bugs found.** None loses saved work or misjudges an answer. I saw each on the built page in headless Chromium, and tried no other browser and no real phone.

### Bugs, worst first

1. **In a high-contrast theme, the dots and dashes can't be seen.**
   - *Input:* Turn on forced colors, as Windows' contrast themes do. I emulated `forced-colors: active`, both dark and light. Open HAT from the playbill, and type "se".
   - *Right answer:* The seven steps and two breaks show, and the chart gives each letter's Morse code. The game in SPEC.md is placing breaks among those steps, with the chart's help.
   - *What it did:* The routine is a row of six empty boxes, with no dot, dash or letter break, though its letters and brackets show. The chart and the word book have letters and no Morse code at all.
2. **Pressing Encore again and again leaves the sound far behind the dance.**
   - *Input:* On SPLASH, put SAD DASH in lights, and let the duet end. Click Encore ten times in three seconds.
   - *Right answer:* The last duet is heard in step with the dancers, as it is after one click, when sound and picture both take 11.6 seconds. Each click replaces the dance before it.
   - *What it did:* The dancers finished in 11.6 seconds, when just 3.2 seconds of sound had been played. The sound took about 26 seconds, in each of two runs, and then recovered. Five quick clicks slowed it to about 70% for six seconds, and three did no harm. These times are by the page's `AudioContext.currentTime`, with no sound card, and will vary by machine.
3. **After the mouse slides off Clear and out of the window, Enter wipes the board.**
   - *Input:* In a window of 1280 by 800, open HAT and type "sew". Press the mouse on Clear, think better of it, slide 60 pixels down, past the window's edge, and let go. The board still reads SEW. Press Enter.
   - *Right answer:* SEW goes in lights, as it does if the mouse is let go inside the window. By README.md's rule 6, Enter never changes your breaks after a click, tap or drag in a routine.
   - *What it did:* Enter pressed Clear. Both breaks were gone, and it still said "Found 0 of 5". From Hint, Enter took a hint and made it SEAT.

### For the owner to decide

The last review's three gaps still stand. I don't count these two as bugs.

1. **Holding Enter on Suggest also plays the lead.** In a new dance-off, Tab to Suggest, and hold Enter until it repeats once. ABATE is filled in and played, and Ruby has 6 in a round that can't be changed.
2. **On a touch screen, the top bar is 362 pixels wide,** with this machine's fonts. At 360 the page slides sideways by 2 pixels, and at 320 How to play is all but off the screen. With a mouse, it fits 360.

### What else I tried, and found right

- **Live sound.** A duet of 28 steps keeps time and doesn't clip. Mute silences it, and so does leaving the screen. Twenty answers in a row, one every six seconds, keep time.
- **The largest input.** DUBILUVH, with 1,793 answers, took under a second a move on a processor slowed six times. A save with 2,679 answers loads at once. I looked at the longest words and leads at 360 pixels, and at a phone on its side.
- **Touch and keys.** Double taps through a whole dance-off at six sizes, two fingers at once, scrolling from a break, a click on the word book's scroll bar, placing a word by keyboard, and odd text in the search box.
- **Coming back.** A dance-off's breaks outlast playing its word as a routine, and a frozen tab catches up with another that's two rounds on.
- **The word book.** I read it through, and saw no misspelling.

## 2027-01-09, of cc8e437

**No bug found.** I read the rules, the state and the views, and played the built page in Chromium by mouse, keys and emulated touch. I tried no other browser and no real phone, and didn't listen to the sound.

### What I tried

- **The proved rules, against a model of my own.** On 108 random routines, I placed random breaks, turned Two words at most at random, and took 1,452 hints. The counts agreed, and each run of hints ended at an answer that cost the fewest breaks. In 51 random dance-offs, with hints, suggestions and reloads, Ruby's words, the totals and the record all agreed.
- **Doing things twice.** Double clicks on gaps, Hint, the chart and the playbill, and on a dance-off's buttons at eight window sizes. No second click pressed what had appeared under it.
- **Keys and drags.** Typing behind the playbill, playing on after a button goes dim, dragging a break into another, and scrolling a long routine by a finger. The whole show earns 18 gold stars.
- **Saved work.** Storage that's full, blocked, cleared or garbled. Two tabs turning the switch, moving and starting over. Going Back to a page after the dance-off and the switch had changed on a later one.
- **Odd words.** Links that are empty, malformed, too long or not ASCII, ET (whose blank board is an answer), and words of 32 steps.

### Known gaps, for the owner to decide

README.md names each of these, so none counts as a bug.

1. **A reload takes away hints that were paid for.** Lead TAP, go on, and take two hints on GEM. After a reload the board is blank, and Ruby keeps both points. A paid suggestion isn't saved either. Should paid help be saved?
2. **Adding a word to the word book can drop a dance-off that's under way.** A save in which Ruby answered TWEET with YEA, as she would if the book had no TAX, is dropped. The page says that it "broke the rules", though the player broke none. The record is kept.
3. **The word book lacks some everyday words.** NEWS and TONIGHT are both refused as not in it.

README.md also says that two tabs could count a finish twice. That didn't happen in six tries at the same millisecond.

### What's called proved

README.md said that a dance-off's hints are proved to end at an allowed answer. In a scratch copy, I made a dance-off's Hint charge its point and leave the board as it was, and all 185 claims were still proved. The game itself gets this right, and a test checks it, so README.md now calls it tested.
