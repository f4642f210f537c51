#!/usr/bin/env python3
"""Only the mouse's left button drags the tool."""
from support.chromium import TOAST, Tab, expect_equal, run

AT_REST = ["Mo: 874", "Mo: 597"]


def drag_100_mm_to_the_right(tab, button):
    road = tab.box("canvas")
    millimeter = road["width"] / 880
    for kind, x in [("mousePressed", 100), ("mouseMoved", 200), ("mouseReleased", 200)]:
        spot = {"x": road["x"] + x * millimeter, "y": road["y"] + 100 * millimeter}
        tab.call("Input.dispatchMouseEvent", type=kind, button=button, clickCount=1, **spot)


def cut_and_read_mos_shares(tab):
    tab.press("c")
    tab.next_frames()
    return tab.texts(".for-mo")


def the_right_button_leaves_the_knife_where_it_is(browser):
    with Tab(browser, TOAST) as tab:
        tab.wait_to_aim()
        drag_100_mm_to_the_right(tab, "right")
        expect_equal(cut_and_read_mos_shares(tab), AT_REST, "Mo's shares")
        expect_equal(tab.scores(), ["1", "–", "–"], "the scores")

        drag_100_mm_to_the_right(tab, "left")
        assert cut_and_read_mos_shares(tab) != AT_REST, "the same drag by the left button moved nothing"


run(the_right_button_leaves_the_knife_where_it_is)
