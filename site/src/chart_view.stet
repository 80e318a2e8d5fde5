// The Morse chart, which doubles as a keyboard.
import ./morse { Letter }
import ./steps_view { Steps }

// `usable` has the letters that can be pressed now. The rest stay readable.
pub view Chart(usable: [Letter], caption: Str, on.pick: Letter) {
  <section aria-label="Morse chart">
    <header><h2 class="eyebrow">"Morse chart"</h2><small>{caption}</small></header>
    <div class="chart">
      for letter in Letter.all {
        <button
          class="plain"
          aria-label="{letter.text()}, {letter.steps.map(step => "{step.name}").join(" ")}"
          data-letter={letter.name}
          disabled={not usable.has(letter)}
          on.click={on.pick(letter)}
        >
          <b>{letter.text()}</b>
          <Steps steps={letter.steps}/>
        </button>
      }
    </div>
  </section>
}
