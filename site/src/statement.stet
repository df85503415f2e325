// The sofa's accounts at the end of the evening.
import fields
import extra/data_table
import ./dock { Token }
import ./game
import ./remarks { remark, whereabouts }
import ./rules/coin { Coin, dollars }
import ./rules/hoard { Hoard }
import ./savings
import ./top_bar { SavingsWarning }

data Holding { coins: Text, count: Int, value: Text }
Holding is fields.Fields

fn holdings(hoard: Hoard) -> List<Holding> {
  Coin.all.map(coin => {
    count = hoard.count_of(coin)
    Holding { coins: coin.plural, count, value: dollars(count * coin.cents) }
  })
}

pub view Statement() {
  live columns = [
    data_table.column("coins", "Coins", sortable: false),
    data_table.column("count", "Count", sortable: false, numeric: true),
    data_table.column("value", "Value", sortable: false, numeric: true),
  ]
  live banked = dollars(game.evening.cents_banked())
  live table = data_table.table(holdings(savings.hoard), holding => holding.coins, @columns)

  <section class="statement">
    <h2>"You banked {@banked} of {dollars(game.evening.cents_staked())}"</h2>
    <p class="remark" role="status">{remark(game.evening)}</p>
    <data_table.Table table={@table} label="The hoard" cards={false}/>
    <p class="total">"Balance " <strong>{dollars(savings.hoard.balance())}</strong></p>
    <SavingsWarning/>
    <button class="primary" on.click={game.start(game.evening.day)}>"Another evening"</button>
  </section>
}

// Where each of tonight's coins ended up.
pub view Receipt() {
  <ul class="receipt" aria-label="Tonight's coins">
    for index, outcome in game.evening.outcomes key index {
      <ReceiptLine
        coin={outcome.coin}
        place={whereabouts(outcome.fate)}
        class.banked={outcome.fate is :banked(_)}
      />
    }
    for index, flat in game.evening.flat_coins key index {
      <ReceiptLine coin={flat.coin} place="On the seat"/>
    }
  </ul>
}

view ReceiptLine(coin: Coin, place: Str, ...li) {
  <li ...>
    <Token coin={coin}/>
    <span class="sr-only">{coin.title}</span>
    <span class="place">{place}</span>
  </li>
}
