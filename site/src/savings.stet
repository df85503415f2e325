// The hoard is kept in the browser, so it grows from one evening to the next.
import storage
import ./rules/fate { Outcome }
import ./rules/hoard { Hoard }

live saved = storage.slot("hoard", Hoard())

pub live hoard = @saved.value

pub fn record(outcome: Outcome) { @saved.change(it => it.receive(outcome)) }
