#!/usr/bin/env -S python3 -B
"""The order in which a frame carries out all that was asked since the last one."""
from chromium import expect, open_field


def press_in_one_frame(tab, *keys, shift=False):
    tab.evaluate(f"""
      for (const key of {list(keys)}) {{
        const press = {{ key, shiftKey: {int(shift)}, bubbles: true }}
        document.querySelector("main").dispatchEvent(new KeyboardEvent("keydown", press))
      }}
    """)


def painted(tab):
    return int((tab.read(".tally p") or "0").split()[0])


def a_wash_takes_just_the_paint_that_came_before_it(tab):
    press_in_one_frame(tab, "5", "w", "u")
    assert painted(tab) > 0
    press_in_one_frame(tab, "u", "w")
    expect(painted(tab), 0, "the paint from before a wash")


def stones_are_put_back_before_a_wash(tab):
    """These few creep out of the paint's reach, so it finds them again only if they go back."""
    press_in_one_frame(tab, "ArrowUp", shift=True)
    tab.press("5", "u")
    at_first = painted(tab)
    tab.press("s")
    tab.wait_until("Number(document.querySelector('.hub small').textContent.slice(5)) >= 23")
    tab.press("p")
    press_in_one_frame(tab, "b", "w", "u")
    assert painted(tab) >= at_first > 0
    tab.press("w")


def a_jumble_comes_before_a_tool_and_paint_after_both(tab):
    press_in_one_frame(tab, "5", "u", "j")
    assert painted(tab) > 0
    press_in_one_frame(tab, "w", "5", "u", "2", "u", "j")
    expect(painted(tab), 0, "the paint on ground that was swept")


with open_field(900, 600) as tab:
    a_wash_takes_just_the_paint_that_came_before_it(tab)
    stones_are_put_back_before_a_wash(tab)
    a_jumble_comes_before_a_tool_and_paint_after_both(tab)
