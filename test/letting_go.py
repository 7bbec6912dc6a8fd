#!/usr/bin/env -S python3 -B
"""Letting go of the left button ends its work, whatever other buttons are down."""
import math

from chromium import BUTTONS, Mouse, expect, open_field

# In pixels, in this window.
METER = 67.8

WALL, FAR_SIDE = (150, 345), (750, 345)


def paint_between(tab, start, end):
    """The words for a stroke of paint, which is then washed off."""
    tab.press("5")
    Mouse(tab, start).drag_to(end)
    words = tab.read(".tally p")
    tab.press("w")
    return words


def switch_to_right_button(mouse):
    mouse.down("right")
    mouse.up("left")


def paint_stops_and_the_view_moves(tab):
    on_wall = paint_between(tab, WALL, WALL)
    assert on_wall and on_wall != paint_between(tab, FAR_SIDE, FAR_SIDE)

    mouse = Mouse(tab, WALL)
    mouse.down("left")
    expect(tab.read(".tally p"), on_wall, "the press")
    switch_to_right_button(mouse)
    mouse.move_to(FAR_SIDE)
    mouse.up("right")
    expect(tab.read(".tally p"), on_wall, "the paint after the drag")

    tab.press("w")
    expect(paint_between(tab, FAR_SIDE, FAR_SIDE), on_wall, "the wall, where it was dragged to")
    mouse.drag_to(WALL, "right")


def sweep_stops(tab):
    lane = ((WALL[0] + 2 * METER, WALL[1]), FAR_SIDE)
    untouched = paint_between(tab, *lane)
    tab.press("2")
    mouse = Mouse(tab, WALL)
    mouse.down("left")
    switch_to_right_button(mouse)
    for x in range(WALL[0], FAR_SIDE[0] + 1, 50):
        mouse.move_to((x, WALL[1]))
        tab.settle()
    mouse.move_to(WALL)
    mouse.up("right")
    expect(paint_between(tab, *lane), untouched, "the stones in the lane")


def dig_lays_its_trench(tab):
    tab.press("4")
    mouse = Mouse(tab, WALL)
    mouse.down("left")
    mouse.move_to((WALL[0] + 4 * METER, WALL[1]))
    switch_to_right_button(mouse)
    mouse.move_to((WALL[0] + 5 * METER, WALL[1]))
    mouse.up("right")
    expect(tab.read(".cut strong"), "4 m", "the trench")


def chords(longest, changes=("left",)):
    """Every order of presses and releases that starts with the left, and ends with none down."""
    if all(changes.count(button) % 2 == 0 for button in changes):
        yield changes
    elif len(changes) < longest:
        for button in BUTTONS:
            yield from chords(longest, (*changes, button))


# The last of these presses the left again while the right is down.
CHORDS = [*chords(4), ("left", "right", "left", "left", "right", "left")]


def play(tab, chord, place_after, rest=0):
    """Moves on after each change. Returns how many moves came before the left was let go."""
    mouse = Mouse(tab, place_after(0))
    for moves, button in enumerate(chord):
        if button in mouse.held:
            tab.rest(rest)
            mouse.up(button)
        else:
            mouse.down(button)
        mouse.move_to(place_after(moves + 1))
    return chord.index("left", 1)


def along_the_field(moves):
    return (WALL[0] + moves * 1.5 * METER, WALL[1])


def any_chord_ends_a_tools_work(tab):
    for chord in CHORDS:
        tab.press("escape", "4")
        moves = play(tab, chord, along_the_field)
        expect(tab.read(".cut strong"), f"{moves * 1.5:g} m", f"Dig with {chord}")

        plain = paint_between(tab, WALL, along_the_field(moves))
        play(tab, chord, along_the_field)
        expect(tab.read(".tally p"), plain, f"Paint with {chord}")
        tab.press("w")


def any_chord_lets_go_of_the_ball(tab):
    x, y = tab.point_in(".dish")
    for chord in CHORDS:
        # Each move is 3 degrees.
        moves = play(tab, chord, lambda moves: (x + moves * 6.5, y))
        expect(tab.read(".dish"), f"{moves * 3}° slope", f"the ball with {chord}")
    Mouse(tab, (x, y)).drag_to((x, y))


def phase(tab):
    return float(tab.read(".rim", "style.rotate").removesuffix("turn"))


def any_chord_lets_go_of_the_wheel(tab):
    x, y = tab.point_in(".wheel")

    def on_rim(tenths):
        angle = tenths * math.tau / 10
        return (x + 46 * math.cos(angle), y + 46 * math.sin(angle))

    for chord in CHORDS:
        before = phase(tab)

        # It rests before each release, so that the wheel doesn't coast.
        moves = play(tab, chord, on_rim, rest=0.8)
        expect(round((phase(tab) - before) % 1 * 10), moves, f"the wheel with {chord}")


def no_menu_opens_over_a_drag(tab):
    """The browser's menu would take the left button's release, and the page wouldn't hear it."""
    tab.evaluate("addEventListener('contextmenu', event => window.menu = event)")
    for selector in ["main > canvas", ".dish", ".wheel"]:
        mouse = Mouse(tab, tab.point_in(selector))
        mouse.down("left")
        switch_to_right_button(mouse)
        mouse.up("right")
        expect(tab.evaluate("menu.defaultPrevented"), True, f"refusing the menu on {selector}")


def a_release_that_went_unheard_ends_the_work_too(tab):
    tab.press("w")
    on_wall = paint_between(tab, WALL, WALL)
    Mouse(tab, WALL).down("left")
    tab.settle()
    Mouse(tab, along_the_field(1)).move_to(FAR_SIDE)
    expect(tab.read(".tally p"), on_wall, "the paint after a hover")
    tab.press("w")
    expect(paint_between(tab, WALL, WALL), on_wall, "the wall, which hasn't moved")


with open_field(900, 600) as tab:
    paint_stops_and_the_view_moves(tab)
    sweep_stops(tab)
    dig_lays_its_trench(tab)
    any_chord_ends_a_tools_work(tab)
    any_chord_lets_go_of_the_ball(tab)
    any_chord_lets_go_of_the_wheel(tab)
    no_menu_opens_over_a_drag(tab)
    a_release_that_went_unheard_ends_the_work_too(tab)
