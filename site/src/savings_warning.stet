import ./savings

// This goes beside any balance that the page shows.
pub view SavingsWarning(...p) {
  if savings.is_short {
    <p class="warning" ...>"Some savings couldn't be read, and aren't counted."</p>
  }
}
