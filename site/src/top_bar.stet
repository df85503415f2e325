import icons { Icon }
import ./game
import ./rules/coin { dollars }
import ./savings
import ./sound
import ./warnings { SavingsWarning }

live cents_tonight = game.evening.cents_banked()
live balance: Text = if savings.is_counted { dollars(savings.hoard.balance()) } else { "…" }

pub view TopBar() {
  <header>
    <h1>"A Coin Comes to Rest"</h1>
    <dl class="figures">
      <div><dt>"Tonight"</dt><dd class="tonight">{dollars(@cents_tonight)}</dd></div>
      <div><dt>"Sofa's balance"</dt><dd class="balance">{@balance}</dd></div>
    </dl>
    <SavingsWarning role="alert"/>
    <div class="tools">
      <button class="ghost open-guide" aria-label="TV guide" on.click={game.pause(:guide)}>
        <Icon name={icons.tv}/>
        <span>"TV guide"</span>
      </button>
      <button
        class="ghost icon"
        aria-label="Mute"
        aria-pressed={sound.is_muted}
        on.click={sound.toggle()}
      >
        <Icon name={if sound.is_muted { icons.volume_x } else { icons.volume_2 }}/>
      </button>
      <button class="ghost icon" aria-label="Pause and help" on.click={game.pause(:help)}>
        <Icon name={icons.circle_question_mark}/>
      </button>
    </div>
  </header>
}
