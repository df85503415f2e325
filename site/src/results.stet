// The results are kept in the browser as texts, and the deposits as files, which this can't write.
import json
import page
import storage
import ./rules/progress { DayResult, Progress, read_result }
import ./rules/teller { Scorebook }

// Each result has a key of its own and is never rewritten, so no tab can save over another's. This
// area outlasts a crash, which :local may not.
const area = page.StorageArea.unsent
const prefix = "result/"

// One that can't be read is none.
var saved = read_saved()

// Those that the browser wouldn't save.
var unsaved: List<DayResult> = []

live other_tabs = storage.watch(prefix, on.outside_change: @saved = read_saved())

pub live so_far = Progress { results: @saved.filter_map(found => found) + @unsaved }

pub live are_some_unreadable = @saved.any(found => found is none)
pub live are_some_unsaved = not @unsaved.is_empty()

// Whether the evening that last ended in this tab beat its day's best, and whether it was saved.
pub var was_new_best = false
pub var was_saved = true

fn read_saved() -> List<DayResult?> {
  Storage.keys(area)
    .filter(key => key.starts_with(prefix))
    .map(key => read_result(try Storage.get(area, key)))
}

fn save(id: Str, text: Str) -> Bool {
  // The earlier version's hoard is in :local, under "hoard".
  claim before Storage.set(place, key, _) { place == :unsent and key.starts_with("result/") }
  claim never uses Storage except [Storage.set]

  Storage.set(area, prefix + id, text)
}

fn keep(latest: DayResult) {
  // This tab may not yet have heard of another's result.
  @saved = read_saved()
  @was_new_best = @so_far.is_beaten_by(latest)
  @was_saved = save(page.uuid(), json.encode(latest))
  if @was_saved { @saved.push(latest) } else { @unsaved.push(latest) }
}

pub data BrowserScorebook {}

pub BrowserScorebook is Scorebook {
  fn record(self, latest: DayResult) { keep(latest) }
}
