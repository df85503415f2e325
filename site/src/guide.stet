// The TV guide, which lists the week and starts any day that's open.
import fields
import extra/data_table
import widgets/dialog
import ./game
import ./goal { Stars }
import ./results
import ./rules/coin { dollars }
import ./rules/day { Day }
import ./rules/progress { Progress }
import ./warnings { ResultsWarnings }

data Listing { day: Day, purse: Text, goals: Text, best: Text, stars: Int, is_open: Bool }
Listing is fields.Fields

fn listings(progress: Progress) -> List<Listing> {
  Day.all.map(day => Listing {
    day,
    purse: dollars(day.cents_in_purse()),
    goals: "{dollars(day.lineup().goals.0)}, {dollars(day.lineup().goals.1)}",
    best: progress.best(day).map(dollars) else "None",
    stars: progress.stars(day),
    is_open: progress.is_open(day),
  })
}

action choose(day: Day) {
  skip if running

  if game.evening.is_under_way() {
    may_leave = await dialog.confirm(
      "Leave this evening unfinished?",
      detail: "What you've banked stays in the sofa, but won't count toward a star.",
      accept: "Start {day.title}",
      decline: "Stay",
    )
    if not may_leave { return }
  }

  game.start(day)
}

pub view Guide() {
  live columns = [
    data_table.column("day", "Day", sortable: false, cell_class: "day"),
    data_table.column("purse", "Purse", sortable: false, cell_class: "purse"),
    data_table.column("goals", "Goals", sortable: false, cell_class: "goals"),
    data_table.column("best", "Best", sortable: false, cell_class: "best"),
    data_table.column("stars", "Stars", sortable: false, cell_class: "earned"),
    data_table.column("is_open", "Tune in", sortable: false, cell_class: "way-in"),
  ]
  live table = data_table.table(listings(results.so_far), listing => listing.day.name, @columns)

  <dialog.Dialog class="guide" aria-label="This week on the sofa" on.close={game.resume()}>
    <header>
      <h2>"This week on the sofa"</h2>
      <button on.click={game.resume()}>"Close"</button>
    </header>
    <p class="muted">"The goals earn one star and two. The whole purse earns three."</p>
    <ResultsWarnings/>
    <data_table.Table table={@table} label="The week" cards={false}>
      view cell(listing, field) {
        match field {
          "day" => {
            <strong>{listing.day.title}</strong>
            " "
            <small>{listing.day.lineup().theme}</small>
          }
          "stars" => <Stars count={listing.stars}/>
          "is_open" => <WayIn day={listing.day} is_open={listing.is_open}/>
          else => "{@table.cell_text(listing, field)}"
        }
      }
    </data_table.Table>
  </dialog.Dialog>
}

view WayIn(day: Day, is_open: Bool) {
  if is_open {
    <button class="primary" aria-label="Play {day.title}" on.click={choose(day)}>"Play"</button>
  } else if day.day_before() is some(before) {
    <small>"Locked. A star on {before.title} opens it."</small>
  }
}
