#!/usr/bin/env python3
"""Listens to the built page in Chromium, which a page test can't do.

A browser holds sound back until a finger has been lifted. No tone may be started meanwhile, since
they'd all sound at once, and the next roll has to be heard.
"""
import time

from chromium import new_browser

# Notes whether the sound was running as each tone was started.
LISTENER = """
  window.tones = [];
  const start = AudioScheduledSourceNode.prototype.start;
  AudioScheduledSourceNode.prototype.start = function (...when) {
    tones.push(this.context.state);
    start.apply(this, when);
  };
"""


def roll_with_a_finger(tab, number):
    """Leads a coin over the front edge, and returns the state of the sound at each of its tones."""
    tab.wait_for(f"Coin {number} of 9")
    time.sleep(2)
    tab.call("Input.dispatchTouchEvent", type="touchStart", touchPoints=[{"x": 640, "y": 740}])
    tab.wait_for("went over the edge")
    tab.call("Input.dispatchTouchEvent", type="touchEnd", touchPoints=[])
    return tab.value("tones.splice(0)")


with new_browser() as tab:
    tab.call("Emulation.setTouchEmulationEnabled", enabled=True)
    tab.visit(LISTENER)
    first, second = roll_with_a_finger(tab, 1), roll_with_a_finger(tab, 2)

held = [state for state in first + second if state != "running"]
assert not held, f"{len(held)} tones were started while the sound was held back"
assert second, "the second roll was silent"
