// The strip under the picture, with the sofa's remarks and the player's buttons.
import icons { Icon }
import ./controls
import ./game
import ./keyboard
import ./remarks { remark }
import ./rules/coin { Coin }
import ./rules/shows { start_time }
import ./rules/turning { Lean }
import ./token { Token }

live day = game.evening.day
live show_number = game.evening.show_number
live sofa_says = remark(game.evening)
live choices: List<Coin> = game.evening.choices()
live choice: Int? = if game.evening.phase is :choosing(index) { index } else { none }

// The lean buttons go away between shows, and can't then report that they've been let go.
task release_lean_buttons {
  run while @choice is not none

  controls.release_buttons()
}

pub view Dock() {
  live listing = "{start_time(@show_number)} · {@day.show(@show_number).title}"

  <section class="dock" tabindex="-1">
    <div class="commentary">
      <h2>"Coin {@show_number + 1} of {@day.lineup().shows.size} · {@listing}"</h2>
      <p class="remark" role="status">{@sofa_says}</p>
    </div>
    <div class="buttons">
      if @choice is some(chosen) {
        for index, coin in @choices key index {
          <CoinButton
            coin={coin}
            aria-pressed={index == chosen}
            on.click={game.choose(index)}
            on.keydown={if index == chosen { keyboard.roll_by_space(event) }}
          />
        }
        <button
          class="primary roll"
          on.click={game.launch()}
          on.keydown={keyboard.roll_by_space(event)}
        >
          "Roll"
        </button>
      } else {
        <LeanButton lean={-1.0}><Icon name={icons.rotate_ccw}/>"Lean left"</LeanButton>
        <LeanButton lean={1.0}>"Lean right"<Icon name={icons.rotate_cw}/></LeanButton>
      }
    </div>
  </section>
}

table handling(coin: Coin) -> Str {
  :dime or :penny     => "nimble"
  :nickel or :quarter => "steady"
  :half or :dollar    => "holds a line"
}

view CoinButton(coin: Coin, ...button) {
  <button class="choice" aria-label={coin.title} ...>
    <Token coin={coin}/>
    <span>{coin.title}<small>{handling(coin)}</small></span>
  </button>
}

// The empty handler for moves makes the button hear a pointer that's let go outside it.
view LeanButton(lean: Lean, children: view()) {
  <button
    class="lean"
    class.held={controls.is_held(lean)}
    on.pointerdown={if event.button == 0 { controls.hold(:button(event.id), lean) }}
    on.pointermove={}
    on.pointerup={controls.release(:button(event.id))}
    on.pointercancel={controls.release(:button(event.id))}
    on.keydown={keyboard.lean_by_space(event, lean)}
    on.keyup={if event.key == " " { controls.release(:focused_button) }}
    on.blur={controls.release(:focused_button)}
    on.contextmenu.prevent={}
  >
    children()
  </button>
}
