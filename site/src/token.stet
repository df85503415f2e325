// A coin, as the dock's buttons and the ending's list show it.
import ./picture/coins { metal_of }
import ./rules/coin { Coin }

pub view Token(coin: Coin) {
  <span
    class="token"
    aria-hidden="true"
    style.width="{coin.radius * 6.5}px"
    style.background-color={metal_of(coin).face}
  >
    {coin.figure()}
  </span>
}
