#!/usr/bin/env python3
"""Has Chromium refuse to read the savings, which a page test can't do."""
from chromium import new_browser
from refusals import NO_FILES, NO_READ_OF_A_TEXT, NO_TEXTS, REFUSE

WARNING = "Some savings couldn't be read, and aren't counted."

# Notes whether the page has ever said these, even for less than a frame.
WATCHER = """
  window.seen = { loading: false, warning: false };
  new MutationObserver(() => {
    seen.loading ||= document.querySelector(".balance")?.textContent == "…";
    seen.warning ||= document.documentElement.textContent.includes("Some savings");
  }).observe(document, { subtree: true, childList: true, characterData: true });
"""

REFUSALS = {
    "the hoard": NO_TEXTS,
    "a read of the hoard": NO_READ_OF_A_TEXT,
    "the deposits": NO_FILES,
    "all storage": NO_TEXTS + NO_FILES,
}

with new_browser() as tab:
    tab.visit(WATCHER)
    tab.wait_for("$10.13")
    seen = tab.value("seen")
    assert seen == {"loading": True, "warning": False}, f"a new browser showed {seen}"

for refused, script in REFUSALS.items():
    print(f"The browser refuses {refused}.", flush=True)
    with new_browser() as tab:
        tab.visit(WATCHER + REFUSE + script)
        tab.wait_for("$10.13")
        tab.wait_for(WARNING)
        tab.call("Input.dispatchKeyEvent", type="keyDown", key=" ", code="Space")
        tab.wait_for("Lean left")
