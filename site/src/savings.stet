// The hoard is kept in the browser, so it grows from one evening to the next.
import browser
import page
import storage
import ./rules/fate { Outcome }
import ./rules/hoard { Deposit, Hoard, deposit_for }
import ./rules/teller { Savings }

const opening_key = "hoard"

// This is only read. A browser that played an earlier version has its whole hoard saved here.
live opening = storage.slot(opening_key, Hoard())

// Each deposit has a key of its own and is never rewritten, so no tab can save over another's.
live deposits = storage.records<Deposit>("deposits")

pub live hoard = {
  // A slot goes on giving its last value after the saved text has been spoiled.
  var whole = if @opening.is_unreadable { Hoard() } else { @opening.value }
  whole.receive(@deposits.all.values())
  whole
}

// The deposits take a moment to read when the page opens.
pub live is_counted = not @deposits.is_loading

// A slot that the browser refuses to read looks just like one that was never saved.
var was_opening_refused = refuses_opening()
pub live are_texts_refused = @was_opening_refused and @opening.found is none

fn refuses_opening() -> Bool {
  _ = window.local_storage.get_item(opening_key) catch _ { return true }
  false
}

// Whether the hoard may lack something that was saved.
pub live is_short = @opening.is_unreadable
  or @are_texts_refused
  or @deposits.is_unavailable
  or not @deposits.unreadable.is_empty()

pub data BrowserSavings {}

pub BrowserSavings is Savings {
  fn record(self, outcome: Outcome) {
    if deposit_for(outcome, Clock.now()) is some(deposit) {
      savings.deposits.set(page.uuid(), deposit)
    }
  }
}
