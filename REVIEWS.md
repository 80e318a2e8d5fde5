# Reviews

## 2027-01-09, of cc8e437

**No bug found.** I read the rules, the state and the views, and played the built page in Chromium by mouse, keys and emulated touch. I tried no other browser and no real phone, and didn't listen to the sound.

### What I tried

- **The proved rules, against a model of my own.** On 108 random routines, I placed random breaks, turned Two words at most at random, and took 1,452 hints. The counts agreed, and each run of hints ended at an answer that cost the fewest breaks. In 51 random dance-offs, with hints, suggestions and reloads, Ruby's words, the totals and the record all agreed.
- **Doing things twice.** Double clicks on gaps, Hint, the chart and the playbill, and on a dance-off's buttons at eight window sizes. No second click pressed what had appeared under it.
- **Keys and drags.** Typing behind the playbill, playing on after a button goes dim, dragging a break into another, and scrolling a long routine by a finger. The whole show earns 18 gold stars.
- **Saved work.** Storage that's full, blocked, cleared or garbled. Two tabs turning the switch, moving and starting over. Going Back to a page after the dance-off and the switch had changed on a later one.
- **Odd words.** Links that are empty, malformed, too long or not ASCII, ET (whose blank board is an answer), and words of 32 steps.

### Known gaps, for the owner to decide

README.md names each of these, so none counts as a bug.

1. **A reload takes away hints that were paid for.** Lead TAP, go on, and take two hints on GEM. After a reload the board is blank, and Ruby keeps both points. A paid suggestion isn't saved either. Should paid help be saved?
2. **Adding a word to the word book can drop a dance-off that's under way.** A save in which Ruby answered TWEET with YEA, as she would if the book had no TAX, is dropped. The page says that it "broke the rules", though the player broke none. The record is kept.
3. **The word book lacks some everyday words.** NEWS and TONIGHT are both refused as not in it.

README.md also says that two tabs could count a finish twice. That didn't happen in six tries at the same millisecond.

### What's called proved

README.md said that a dance-off's hints are proved to end at an allowed answer. In a scratch copy, I made a dance-off's Hint charge its point and leave the board as it was, and all 185 claims were still proved. The game itself gets this right, and a test checks it, so README.md now calls it tested.
