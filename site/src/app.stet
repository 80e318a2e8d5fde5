import icons { Icon }
import widgets/toasts

import ./attempt_view
import ./dance_off
import ./dance_off_view { DanceOff }
import ./game
import ./keyboard
import ./lobby_view { CurtainCall, Lobby }
import ./play_view { Play }
import ./playbill_view { Playbill }
import ./rehearsal
import ./rehearsal_view { Rehearsal }
import ./show
import ./speakers { Speakers, WebAudio }
import ./stage_view { Stage }
import ./tapping_view

with Speakers = WebAudio {}

view Page() {
  // A tap has a mousedown too, and a key never does. A long touch brings up a menu without one.
  <div
    class="theater dark"
    on.keydown={press_key(event)}
    on.mousedown={keyboard.follow_press()}
    on.contextmenu={keyboard.follow_click()}
  >
    <Bar/>
    <Stage/>
    <main class="house">
      match game.screen {
        :lobby => <Lobby/>
        :routine => <Play/>
        :rehearsal => <Rehearsal/>
        :dance_off => <DanceOff/>
        :curtain_call => <CurtainCall/>
      }
    </main>
    <toasts.ToastList/>
  </div>
}

fn press_key(event: KeyEvent) {
  if event.in_text_field or keyboard.is_shortcut(event) { return }
  match game.screen {
    :routine => attempt_view.press_key(game.attempt, event)
    :rehearsal => tapping_view.press_key(rehearsal.tapping, event)
    :dance_off => dance_off_view.press_key(event)
    :lobby | :curtain_call => {}
  }
}

view Bar() {
  var shows_playbill = false

  <header class="bar">
    <h1>"Same Steps, " <span>"Different Word"</span></h1>
    <nav aria-label="Show">
      <button aria-label="Playbill" on.click={@shows_playbill = true}>
        <Icon name={icons.ticket}/><span class="wide-only">"Playbill"</span>
      </button>
      <button aria-label="Your own word" on.click={rehearsal.begin()}>
        <Icon name={icons.footprints}/><span class="wide-only">"Your own word"</span>
      </button>
      <button aria-label="Dance-off" on.click={dance_off.resume()}>
        <Icon name={icons.trophy}/><span class="wide-only">"Dance-off"</span>
      </button>
      <button
        class="icon"
        aria-label="Mute"
        aria-pressed={show.is_muted}
        on.click={show.toggle_sound()}
      >
        <Icon name={if show.is_muted { icons.volume_x } else { icons.volume_2 }}/>
      </button>
      <button class="icon" aria-label="How to play" on.click={game.visit(:lobby)}>
        <Icon name={icons.circle_question_mark}/>
      </button>
    </nav>
  </header>
  if @shows_playbill { <Playbill on.close={@shows_playbill = false}/> }
}
