#!/usr/bin/env -S python3 -B
"""Fingers never magnify the page, which could leave its controls out of reach."""
import time

from chromium import expect, open_field


def magnification(tab):
    tab.settle()
    return tab.evaluate("visualViewport.scale")


def spread_on(tab, selector):
    x, y = tab.point_in(selector)
    tab.touch(((x - 20, y), (x - 100, y)), ((x + 20, y), (x + 100, y)))


def spreading_on_the_controls(tab):
    for selector in [".cut canvas", ".title", ".tools"]:
        spread_on(tab, selector)
        expect(magnification(tab), 1, f"a pinch on {selector}")
    expect(tab.read(".cut strong"), "3.7 m", "the trench")


def spreading_anywhere(tab, selector):
    """Tries the middles of its elements, one for each patch of the window, and the corners."""
    points = tab.evaluate(f"""
      [...document.querySelectorAll("{selector} *")]
        .map(element => element.getBoundingClientRect())
        .map(box => [box.x + box.width / 2, box.y + box.height / 2])
    """) + [(x, y) for x in (3, 387) for y in (3, 747)]
    patches = {(x // 50, y // 50): (x, y) for x, y in points if 0 < x < 390 and 0 < y < 750}
    assert len(patches) > 10

    # Both fingers land together, since either one's element could forbid the pinch.
    for x, y in patches.values():
        tab.touch(((x, y), (x, y)), ((x + 1, y), (x + 150 if x < 195 else x - 150, y)))
        expect(magnification(tab), 1, f"a pinch at {x:.0f}, {y:.0f}")


def pinching_a_trackpad(tab):
    for selector in ["main > canvas", ".title", ".tools"]:
        x, y = tab.point_in(selector)
        tab.send("Input.synthesizePinchGesture", x=x, y=y, scaleFactor=2, gestureSourceType="mouse")
        expect(magnification(tab), 1, f"a trackpad's pinch on {selector}")


def one_finger_sets_the_rain(tab):
    tab.touch((tab.point_in("input"), tab.point_in("input", across=1.5)))
    expect(tab.read("input", "value"), "100", "the rain")


def spreading_on_the_dialog(tab):
    spread_on(tab, "dialog")
    expect(magnification(tab), 1, "a pinch on the dialog")


def one_finger_scrolls_the_dialog(tab):
    assert tab.read("dialog", "scrollTop") == 0 and tab.read("dialog", "scrollHeight") > 1000
    for _ in range(4):
        tab.touch(((195, 650), (195, 100)))
    hidden = tab.read("dialog", "scrollHeight") - tab.read("dialog", "clientHeight")
    tab.wait_until(f"document.querySelector('dialog').scrollTop >= {hidden - 1}")


with open_field(390, 750, is_phone=True) as tab:
    tab.press("4")
    tab.touch(((40, 400), (350, 400)))
    tab.press("5", "u")
    spreading_on_the_controls(tab)
    one_finger_sets_the_rain(tab)
    spreading_anywhere(tab, "body")

    # Chromium gives no click for a tap that comes just after a quick swipe, such as the last pinch.
    time.sleep(2)
    tab.tap(tab.point_in(".title button"))
    tab.wait_until("document.querySelector('dialog[open]')")
    spreading_on_the_dialog(tab)
    spreading_anywhere(tab, "dialog")
    one_finger_scrolls_the_dialog(tab)

with open_field(900, 600) as tab:
    pinching_a_trackpad(tab)
