// The dance-off that's under way, and the player's moves in it.
import storage

import ./attempt { attempt }
import ./board { Board }
import ./contest { Contest }
import ./game
import ./keyboard
import ./reading { Reading }
import ./score { Score }
import ./scrapbook { Notes, Record, blank_notes }
import ./show
import ./tapping { tapping }
import ./trading

// A slot doesn't save a value that it already has. With blank notes for a default, Start over
// wouldn't replace a text that can't be read.
live saved = storage.slot<Notes?>("dance-off", none, on.outside_change: follow_other_tab())
live resumed = (@saved.value else blank_notes).resume(game.book)
pub live contest = @resumed else Contest(game.book)
pub live was_dropped = @saved.is_unreadable or @resumed is none

// This has a slot of its own, so that it isn't dropped along with a dance-off.
live saved_record = storage.slot("dance-off-record", Record {})
pub live record = @saved_record.value

pub live outcome = @contest.outcome()
pub live stage = @contest.stage()
pub live latest = @contest.pairs().last()

pub live lead = tapping(:player)
pub live needed_letter = trading.needed_letter(@contest.played, game.book)
pub live refusal = trading.refusal(try @lead.word, @contest.played, game.book)
pub live can_lead = @lead.word is not none and @refusal is none

// The player's answer to Ruby's lead. It has no board until she has led.
pub live answer = attempt(none, game.book)

// Shows the dance-off as it was left.
pub fn resume() {
  game.visit(:dance_off)
  catch_up()
  begin_stage()
}

fn follow_other_tab() {
  if game.screen != :dance_off { return }
  show.stop()
  catch_up()
}

// Ruby may have led in another tab, or before a reload. Breaks that are for her lead are kept.
fn catch_up() {
  routine = @contest.routine() else return
  if not @answer.is_on(routine) { @answer.take_up(Board(routine)) }
}

// The stage gets the keys, and its own dance if it has one.
fn begin_stage() {
  show.stop()
  match @stage {
    :answering => @answer.dance_lead()
    :finished => dance_finish()
    :leading | :settled => {}
  }

  keyboard.focus_target()
}

// Returns false if another tab has moved first, in which case its move stands.
fn save(next: Contest) -> Bool {
  (before, after) = (copy @saved.value, Notes.of(next))
  @saved.change(it => {
    if it != before { return false }
    it = after
    true
  })
}

pub fn suggest() {
  var next = copy @contest
  word = next.suggest(@lead.draft.letters) else return
  if not save(next) { return }
  @lead.fill(word)

  // Suggest is off now, so it can't keep the focus.
  keyboard.focus_target()
}

pub fn play_lead() {
  var next = copy @contest
  if not next.lead(@lead.word else return) or not save(next) { return }
  @lead.clear()
  (ruby, player) = readings() else return
  show.perform_in_turn([
    Score.alone(:solo, :player, player),
    Score.alone(:solo, :ruby, ruby),
    Score.duet(ruby, player),
  ])
  keyboard.focus_target()
}

pub fn take_hint() {
  var next = copy @contest, hinted = copy @answer.board
  taken = next.take_hint(edit hinted) else return
  if save(next) { @answer.follow_hint(hinted, taken) }
}

pub fn put_in_lights() {
  :answer([word]) = @answer.verdict else return
  var next = copy @contest
  if not next.answer(word) or not save(next) { return }

  // Only one tab can save the last answer, so only one counts it.
  if next.outcome() is some(result) { @saved_record.change(it => it.add(result)) }
  dance_duet()
  keyboard.focus_target()
}

// The next round has a new board if Ruby leads it, and otherwise none.
pub fn go_on() {
  var next = copy @contest
  if not next.go_on() or not save(next) { return }
  @answer.take_up(next.routine().map(routine => Board(routine)))
  begin_stage()
}

// Ruby's reading of the latest pair, and the player's.
pub fn readings() -> (Reading, Reading)? {
  pair = try @latest
  (Reading.of([pair.rubys_word()]), Reading.of([pair.players_word()]))
}

pub fn dance_duet() {
  if readings() is some((ruby, player)) { show.perform(Score.duet(ruby, player)) }
}

// The winner dances WIN. A tie is danced together.
pub fn dance_finish() {
  match (@outcome else return) {
    :win => show.perform(Score.alone(:triumph, :player, Reading.of_text("WIN")))
    :tie => show.perform(Score.duet(Reading.of_text("TIE"), Reading.of_text("TIE")))
    :loss => show.perform_in_turn([
      Score.alone(:triumph, :ruby, Reading.of_text("WIN")),
      Score.alone(:flop, :player, Reading.of_text("OH")),
    ])
  }
}

pub fn start_over() {
  @saved.set(blank_notes)
  @lead.clear()
  begin_stage()
}
