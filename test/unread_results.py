#!/usr/bin/env python3
"""Has Chromium refuse to read the results, which a page test can't do."""
from chromium import new_browser
from refusals import NO_FILES, NO_RESULT, NO_TEXTS, REFUSE

WARNING = "Some results couldn't be read."

SAVE_MONDAY = """
  localStorage.setItem("stet-account/:unsent/result/one", '{"day":"monday","cents":75}');
"""

# The day that opens, and whether the page warns of results and of savings.
REFUSALS = {
    "nothing": ("", ("Tuesday", False, False)),
    "a result": (NO_RESULT, ("Monday", True, False)),
    "all texts": (NO_TEXTS, ("Monday", True, True)),
    "the deposits": (NO_FILES, ("Tuesday", False, True)),
}

for refused, (script, expected) in REFUSALS.items():
    with new_browser() as tab:
        tab.visit(SAVE_MONDAY + REFUSE + script)
        tab.wait_for("$10.13")
        tab.call("Input.dispatchKeyEvent", type="keyDown", key="g", code="KeyG")
        tab.wait_for("This week on the sofa")
        words = tab.value("document.body.innerText")
        day = tab.value("document.querySelector('.goal strong').textContent")
        seen = (day, WARNING in words, "Some savings" in words)
        assert seen == expected, f"a browser that refuses {refused} showed {seen}"
