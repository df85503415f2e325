// The hoard is kept in the browser, so it grows from one evening to the next.
import page
import storage
import ./rules/fate { Outcome }
import ./rules/hoard { Deposit, Hoard, deposit_for }
import ./rules/teller { Savings }

// This is only read. A browser that played an earlier version has its whole hoard saved here.
live opening = storage.slot("hoard", Hoard())

// Each deposit has a key of its own and is never rewritten, so no tab can save over another's.
live deposits = storage.records<Deposit>("deposits")

pub live hoard = {
  var whole = @opening.value
  whole.receive(@deposits.all.values())
  whole
}

// The deposits take a moment to read when the page opens.
pub live is_counted = not @deposits.is_loading

pub data BrowserSavings {}

pub BrowserSavings is Savings {
  fn record(self, outcome: Outcome) {
    if deposit_for(outcome, Clock.now()) is some(deposit) {
      savings.deposits.set(page.uuid(), deposit)
    }
  }
}
