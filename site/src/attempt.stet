// A board that's being played, with the player's moves on it and the dances that go with them.
import ./board { Board }
import ./hints { Hint }
import ./morse { Letter, Word }
import ./reading { Reading }
import ./routine { Limit, Routine }
import ./score { Score }
import ./show

const no_board = "an attempt is only shown and played while it has a board"

// With no `first` routine, it has no board until one is taken up.
pub helper attempt(first: Routine?, book: [Word], limit: Limit = :three_words) {
  var held = first.map(routine => Board(routine))

  // Whether the answer on the board has been danced as a duet.
  pub var is_in_lights = false

  // The hint that made the latest move, if one did.
  pub var hint: Hint? = none

  // A letter that was typed, and that the next steps don't spell.
  pub var misfit: Letter? = none

  // The routine's last letter, if it has just been taken back. No break shows that it has gone.
  pub var taken_back: Letter? = none

  pub live board = @held else panic(no_board)
  pub live word = @board.routine.word
  pub live lead_reading = Reading.of([@word])
  pub live reading = @board.reading()
  pub live verdict = @board.judge(book, limit: limit)
  pub live is_answer = @verdict is :answer(_)
  pub live is_over_the_limit = @verdict is :over_the_limit(_)

  pub fn take_up(take next: Board?) {
    @held = next
    after_move()
  }

  pub fn is_on(routine: Routine) -> Bool { @held?.routine == routine }

  pub fn cycle(gap: Int) {
    change_board(it => it.cycle(gap))
    after_move()
    if @board.pauses[gap] == :letter_break { dance_letter_ending(gap + 1) }
  }

  // Returns the gap in which the break ends up.
  pub fn slide(from: Int, to: Int) -> Int {
    reached = change_board(it => it.slide(from, to))
    if reached != from { after_move() }
    reached
  }

  pub fn spell(letter: Letter) {
    if not change_board(it => it.spell(letter)) {
      @misfit = letter
      return
    }

    after_move()
    show.perform(Score.aside(:player, letter.steps))
  }

  pub fn place_word(placed: Word) {
    change_board(it => it.place_word(placed))
    after_move()
  }

  pub fn end_word() {
    if change_board(it => it.end_word()) { after_move() } else { @misfit = none }
  }

  pub fn take_back() {
    letter = change_board(it => it.take_back())
    after_move()
    @taken_back = letter
  }

  pub fn clear() {
    change_board(it => it.clear())
    after_move()
  }

  // `hinted` is the board as the hint has left it.
  pub fn follow_hint(take hinted: Board, taken: Hint) {
    take_up(hinted)
    @hint = taken
    if taken.now != :no_break { dance_letter_ending(taken.gap + 1) }
  }

  // The board is judged afresh, and isn't touched.
  pub fn follow_limit() {
    if not @is_answer { @is_in_lights = false }
    forget_latest_move()
  }

  fn change_board<R>(change: fn(edit Board) -> R) -> R {
    edit changing = @held else panic(no_board)
    change(edit changing)
  }

  // Whatever was being danced or shown was for the breaks as they were.
  fn after_move() {
    @is_in_lights = false
    forget_latest_move()
    show.stop()
  }

  fn forget_latest_move() {
    @hint = none
    @misfit = none
    @taken_back = none
  }

  fn dance_letter_ending(end: Int) {
    group = @reading.groups().first_where(group => group.end() == end) else return
    if group.letter() is not none { show.perform(Score.aside(:player, group.steps)) }
  }

  // The player has gone on from any letter that didn't fit or was taken back, so the verdict is
  // shown again.
  fn dance(score: Score) {
    @misfit = none
    @taken_back = none
    show.perform(score)
  }

  pub fn dance_lead() { dance(Score.alone(:solo, :ruby, @lead_reading)) }

  pub fn dance_own() {
    dance(Score.alone(if @is_answer { :solo } else { :flop }, :player, @reading))
  }

  pub fn put_in_lights() {
    @is_in_lights = true
    dance(Score.duet(@lead_reading, @reading))
  }
}
