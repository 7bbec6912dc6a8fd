#!/usr/bin/env -S python3 -B
"""Letting go of the left button ends its work, whatever other buttons are down."""
from chromium import Mouse, expect, open_field

# In pixels, in this window.
METER = 67.8

WALL, FAR_SIDE = (150, 345), (750, 345)


def paint_between(tab, start, end):
    """The words for a stroke of paint, which is then washed off."""
    tab.press("5")
    Mouse(tab, start).drag_to(end)
    words = tab.read(".tally p")
    tab.press("w")
    return words


def switch_to_right_button(mouse):
    mouse.down("right")
    mouse.up("left")


def paint_stops_and_the_view_moves(tab):
    on_wall = paint_between(tab, WALL, WALL)
    assert on_wall and on_wall != paint_between(tab, FAR_SIDE, FAR_SIDE)

    mouse = Mouse(tab, WALL)
    mouse.down("left")
    expect(tab.read(".tally p"), on_wall, "the press")
    switch_to_right_button(mouse)
    mouse.move_to(FAR_SIDE)
    mouse.up("right")
    expect(tab.read(".tally p"), on_wall, "the paint after the drag")

    tab.press("w")
    expect(paint_between(tab, FAR_SIDE, FAR_SIDE), on_wall, "the wall, where it was dragged to")
    mouse.drag_to(WALL, "right")


def sweep_stops(tab):
    lane = ((WALL[0] + 2 * METER, WALL[1]), FAR_SIDE)
    untouched = paint_between(tab, *lane)
    tab.press("2")
    mouse = Mouse(tab, WALL)
    mouse.down("left")
    switch_to_right_button(mouse)
    for x in range(WALL[0], FAR_SIDE[0] + 1, 50):
        mouse.move_to((x, WALL[1]))
        tab.settle()
    mouse.move_to(WALL)
    mouse.up("right")
    expect(paint_between(tab, *lane), untouched, "the stones in the lane")


def dig_lays_its_trench(tab):
    tab.press("4")
    mouse = Mouse(tab, WALL)
    mouse.down("left")
    mouse.move_to((WALL[0] + 4 * METER, WALL[1]))
    switch_to_right_button(mouse)
    mouse.move_to((WALL[0] + 5 * METER, WALL[1]))
    mouse.up("right")
    expect(tab.read(".cut strong"), "4 m", "the trench")


with open_field(900, 600) as tab:
    paint_stops_and_the_view_moves(tab)
    sweep_stops(tab)
    dig_lays_its_trench(tab)
