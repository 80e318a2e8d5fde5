// The list of routines, from which the player may choose any.
import icons { Icon }
import widgets/dialog

import ./game
import ./playbill { Act, Number }
import ./star_view { StarMark }

pub view Playbill(on.close) {
  <dialog.Dialog class="playbill" aria-label="Playbill" on.close={on.close()}>
    <header>
      <hgroup>
        <h2>"Tonight’s playbill"</h2>
        <p>"Any answer earns a silver star. The one in the clue earns gold."</p>
      </hgroup>
      <button class="icon" aria-label="Close" on.click={on.close()}><Icon name={icons.x}/></button>
    </header>
    <div class="acts">
      for act in Act.all {
        <section>
          <p class="eyebrow">{act.label}</p>
          <h3>{act.title}</h3>
          for number in playbill.numbers.filter(number => number.act == act) {
            <Billing
              number={number}
              on.pick={
                on.close()
                game.start_number(number)
              }
            />
          }
        </section>
      }
    </div>
  </dialog.Dialog>
}

view Billing(number: Number, on.pick) {
  live star = game.credits.star(number)
  live best = if @star == :gold {
    some(number.answer)
  } else {
    game.credits.answers_within(number.word, game.limit).first()
  }

  <button class="billing plain" aria-current={game.number == number} on.click={on.pick()}>
    <StarMark star={@star}/>
    <b>{number.word}</b>
    <span class="best">{@best else "?"}</span>
  </button>
}
