// What the page says when the balance or the guide may be leaving something out.
import ./results
import ./savings

// The results are texts, as an earlier version's hoard is. So a browser that refuses to read that
// may be hiding results too, which then look as if they'd never been saved.
live may_lack_results = results.are_some_unreadable or savings.is_earlier_hoard_refused

// This goes beside any balance that the page shows.
pub view SavingsWarning(...p) {
  if savings.are_some_unread {
    <p class="warning" ...>"Some savings couldn't be read, and aren't counted."</p>
  }
}

pub view ResultsWarnings() {
  if @may_lack_results { <p class="warning">"Some results couldn't be read."</p> }
  if results.are_some_unsaved { <p class="warning">"Some results couldn't be saved."</p> }
}
