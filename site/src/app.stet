import icons { Icon }

import ./play_view { Play }
import ./show
import ./speakers { Speakers, WebAudio }
import ./stage_view { Stage }

with Speakers = WebAudio {}

view Page() {
  <div class="theater dark" on.keydown={press_key(event)}>
    <Bar/>
    <Stage/>
    <main class="house"><Play/></main>
  </div>
}

fn press_key(event: KeyEvent) {
  if event.in_text_field or event.ctrl or event.meta or event.alt { return }
  play_view.press_key(event)
}

view Bar() {
  <header class="bar">
    <h1>"Same Steps, " <span>"Different Word"</span></h1>
    <nav aria-label="Show">
      <button
        class="icon"
        aria-label="Mute"
        aria-pressed={show.is_muted}
        on.click={show.toggle_sound()}
      >
        <Icon name={if show.is_muted { icons.volume_x } else { icons.volume_2 }}/>
      </button>
    </nav>
  </header>
}
