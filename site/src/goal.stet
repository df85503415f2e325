// What there is to aim for.
import ./game
import ./rules/coin { dollars }

pub view Stars(count: Int) {
  <span class="stars" role="img" aria-label={count.with_noun("star", "stars")}>
    "{"★".repeat(count)}{"☆".repeat(3 - count)}"
  </span>
}

pub view Goal() {
  live day = game.evening.day
  live banked = game.evening.cents_banked()

  <p class="goal">
    <strong>{@day.title}</strong>
    " "
    <Stars count={@day.stars_for(@banked)}/>
    if @day.goal_above(@banked) is some(cents) { " Next star at {dollars(cents)}" }
  </p>
}
