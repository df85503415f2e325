// The hoard is kept in the browser, so it grows from one evening to the next.
import storage
import ./rules/fate { Outcome }
import ./rules/hoard { Hoard }
import ./rules/teller { Savings }

live saved = storage.slot("hoard", Hoard())

pub live hoard = @saved.value

pub data BrowserSavings {}

pub BrowserSavings is Savings {
  fn record(self, outcome: Outcome) { savings.saved.change(it => it.receive(outcome)) }
}
