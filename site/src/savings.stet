// The hoard is kept in the browser, so it grows from one evening to the next.
import browser
import page
import storage
import ./rules/fate { Outcome }
import ./rules/hoard { Deposit, Hoard, deposit_for }
import ./rules/teller { Savings }

const earlier_hoard_key = "hoard"

// This is only read. A browser that played an earlier version has its whole hoard saved here.
live earlier_hoard = storage.slot(earlier_hoard_key, Hoard())

// Each deposit has a key of its own and is never rewritten, so no tab can save over another's.
live deposits = storage.records<Deposit>("deposits")

pub live hoard = {
  // A slot goes on giving its last value after the saved text has been spoiled.
  var whole = if @earlier_hoard.is_unreadable { Hoard() } else { @earlier_hoard.value }
  whole.receive(@deposits.all.values())
  whole
}

// The deposits take a moment to read when the page opens.
pub live is_counted = not @deposits.is_loading

// A slot that the browser refuses to read looks just like one that was never saved.
var was_refused_at_start = refuses_earlier_hoard()
pub live is_earlier_hoard_refused = @was_refused_at_start and @earlier_hoard.found is none

// This has to be in this file, since the browser's own API comes with the right to write a deposit.
fn refuses_earlier_hoard() -> Bool {
  _ = window.local_storage.get_item(earlier_hoard_key) catch _ { return true }
  false
}

// Whether the hoard may lack something that was saved.
pub live are_some_unread = @earlier_hoard.is_unreadable
  or @is_earlier_hoard_refused
  or @deposits.is_unavailable
  or not @deposits.unreadable.is_empty()

pub data BrowserSavings {}

pub BrowserSavings is Savings {
  fn record(self, outcome: Outcome) {
    if deposit_for(outcome, Clock.now()) is some(deposit) {
      savings.deposits.set(page.uuid(), deposit)
    }
  }
}
