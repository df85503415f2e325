#!/usr/bin/env python3
"""Restarts Chromium's GPU process, as a driver's reset does, which a page test can't do.

That wipes the canvas, and the page has to draw it again with no touch, key or resize.
"""
import time

from chromium import new_browser

DRAW_WITH_GPU = [
    "--enable-gpu", "--use-angle=swiftshader", "--ignore-gpu-blocklist",
    "--enable-gpu-rasterization", "--enable-unsafe-swiftshader", "--disable-gpu-process-crash-limit",
]

# Thursday is the shortest evening, and the stars before it hang three lost things in the cutaway.
OPEN_THURSDAY = """
  for (const [day, cents] of [["monday", 75], ["tuesday", 15], ["wednesday", 45]]) {
    localStorage.setItem("stet-account/:unsent/result/" + day, JSON.stringify({ day, cents }));
  }
"""

# Each frame is a quarter of a second to the page, however long this machine takes to draw it.
COUNT_FRAMES = """
  window.frames_drawn = 0;
  const request = window.requestAnimationFrame.bind(window);
  request(function count() { frames_drawn += 1; request(count) });
  window.requestAnimationFrame = draw => request(() => draw(250 * frames_drawn));
"""

# It reads a copy, since Chromium takes a canvas that's read off the GPU.
WATCH_CANVAS = """
  window.picture = () => {
    const copy = new OffscreenCanvas(64, 37).getContext("2d");
    copy.drawImage(document.querySelector("canvas"), 0, 0, 64, 37);
    return [...copy.getImageData(0, 0, 64, 37).data];
  };
  addEventListener("contextrestored", () => {
    const due = frames_drawn + 3;
    request(function look() { frames_drawn < due ? request(look) : window.restored = picture() });
  }, true);
"""


def wait_until(tab, code):
    deadline = time.monotonic() + 120
    while not tab.value(f"Boolean({code})"):
        assert time.monotonic() < deadline, f"it never came true that {code}"
        time.sleep(0.05)


def wait_seconds(tab, seconds):
    wait_until(tab, f"frames_drawn >= {tab.value('frames_drawn') + 4 * seconds}")


def picture_after_reset(tab):
    """What the canvas has three frames after it's restored, which is under a second to the page."""
    tab.value("window.restored = null")
    tab.call("Browser.crashGpuProcess")
    wait_until(tab, "restored")
    return tab.value("restored")


def finish_evening(tab):
    """Holds the pointer on the rug, and rolls each coin as it comes."""
    tab.call("Input.dispatchMouseEvent", type="mousePressed", x=640, y=790, button="left")
    while not tab.value("Boolean(document.querySelector('.cutaway'))"):
        tab.call("Input.dispatchKeyEvent", type="keyDown", key=" ", code="Space")
        wait_seconds(tab, 1)


def check_reset(tab, screen, is_still):
    before = tab.value("picture()")
    after = picture_after_reset(tab)
    assert len(set(after)) > 100 and min(after[3::4]) > 0, f"{screen} was left blank"
    assert after == before or not is_still, f"{screen} didn't come back as it was"


# This is every screen, both while its picture moves and while it stands still.
with new_browser(DRAW_WITH_GPU) as tab:
    tab.visit(OPEN_THURSDAY + COUNT_FRAMES + WATCH_CANVAS)
    tab.wait_for("Coin 1 of 5")
    wait_seconds(tab, 2)
    check_reset(tab, "the seat", is_still=False)

    tab.call("Input.dispatchKeyEvent", type="keyDown", key="p", code="KeyP")
    tab.wait_for("Carry on")
    wait_seconds(tab, 1)
    check_reset(tab, "the paused seat", is_still=True)
    tab.value("document.querySelector('.help .primary').click(), true")

    finish_evening(tab)
    check_reset(tab, "the cutaway as it opened", is_still=False)
    for _ in range(2):
        wait_seconds(tab, 10)
        check_reset(tab, "the cutaway at rest", is_still=True)
