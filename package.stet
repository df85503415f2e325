stet 56 sha384:658c0ceddce032c2ec93ad0d6c2df790ca35b82e3f3ce2910de0543e517042ed50e513aa28f6096ac7d51be6bb79e9c1

// The sites that the page may load from or send to. It checks each address against this as it runs (stet doc NEEDS, Pages).
limits site
  may connect to self

  // The deposits are files, which only savings.stet may write. Other code may read its values, but
  // can call it only through Savings.record. The mute switch and the results are texts.
  only site/src/savings, site/src/sound, site/src/results may use Storage
  only site/src/savings may use Storage.set_file
  nobody may use site/src/savings.stet except site/src/savings.hoard, site/src/savings.is_counted, site/src/savings.are_some_unread, site/src/savings.is_earlier_hoard_refused, site/src/savings.BrowserSavings

  // Clicking a button for the player counts as navigating. The page has no links or forms.
  only site/src/fingers may use browser.Navigation

ui site/
