// The sofa's accounts at the end of the evening.
import fields
import extra/data_table
import ./game
import ./goal { Stars }
import ./remarks { remark, whereabouts }
import ./results
import ./rules/coin { Coin, dollars }
import ./rules/hoard { Hoard }
import ./savings
import ./token { Token }
import ./warnings { SavingsWarning }

data Holding { coins: Text, count: Int, value: Text }
Holding is fields.Fields

fn holdings(hoard: Hoard) -> List<Holding> {
  Coin.all.map(coin => {
    count = hoard.count_of(coin)
    Holding { coins: coin.plural, count, value: dollars(count * coin.cents) }
  })
}

pub view Statement() {
  live columns = [
    data_table.column("coins", "Coins", sortable: false),
    data_table.column("count", "Count", sortable: false, numeric: true),
    data_table.column("value", "Value", sortable: false, numeric: true),
  ]
  live banked = dollars(game.evening.cents_banked())
  live table = data_table.table(holdings(savings.hoard), holding => holding.coins, @columns)

  <section class="statement">
    <h2>"You banked {@banked} of {dollars(game.evening.cents_staked())}"</h2>
    <Rating/>
    <p class="remark" role="status">{remark(game.evening)}</p>
    <Offers/>
    <data_table.Table table={@table} label="The hoard" cards={false}/>
    <p class="total">"Balance " <strong>{dollars(savings.hoard.balance())}</strong></p>
    <SavingsWarning/>
  </section>
}

view Rating() {
  live day = game.evening.day
  live banked = game.evening.cents_banked()
  live stars = @day.stars_for(@banked)

  <div class="rating">
    <Stars count={@stars}/>
    <p class="shortfall">
      if @day.goal_above(@banked) is some(goal) {
        "{dollars(goal - @banked)} short of {["one star", "two stars", "three stars"][@stars]}."
      } else {
        "The whole purse."
      }
    </p>
    if results.was_new_best {
      <p class="best"><strong>"A new best for {@day.title}!"</strong></p>
    } else if results.so_far.best(@day) is some(best) {
      <p class="best">"{@day.title}'s best is {dollars(best)}."</p>
    }
  </div>
}

view Offers() {
  live day = game.evening.day
  live next = if @day.day_after() is some(after) and results.so_far.is_open(after) {
    after
  } else {
    none
  }

  <div class="offers">
    if results.so_far.is_open(@day) {
      <button class.primary={@next is none} on.click={game.start(@day)}>
        "{@day.title} again"
      </button>
    }
    if @next is some(next) {
      <button class="primary" on.click={game.start(next)}>"On to {next.title}"</button>
    }
  </div>
}

// Where each of tonight's coins ended up.
pub view Receipt() {
  <ul class="receipt" aria-label="Tonight's coins">
    for index, outcome in game.evening.outcomes key index {
      <ReceiptLine
        coin={outcome.coin}
        place={whereabouts(outcome.fate)}
        class.banked={outcome.fate is :banked(_)}
      />
    }
    for index, flat in game.evening.flat_coins key index {
      <ReceiptLine coin={flat.coin} place="On the seat"/>
    }
  </ul>
}

view ReceiptLine(coin: Coin, place: Str, ...li) {
  <li ...>
    <Token coin={coin}/>
    <span class="sr-only">{coin.title}</span>
    <span class="place">{place}</span>
  </li>
}
