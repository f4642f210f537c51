#!/usr/bin/env python3
"""A scroll bar that takes room from the page doesn't push the controls about by coming or going."""
from support.chromium import MAIN_BUTTON, Tab, expect_equal, run


def has_to_scroll(tab):
    return tab.evaluate("document.documentElement.scrollHeight > innerHeight")


# The cutter's third seesaw makes the page taller, so some of these windows have to start scrolling.
def the_controls_stay_when_the_page_outgrows_the_window(browser):
    outgrown = 0
    for size in [(830, 700), (1000, 700), (1100, 680), (1366, 650), (1000, 660), (1000, 740)]:
        with Tab(browser, "/?lunch=platter&seed=9", size) as tab:
            before, had_to_scroll = tab.box(MAIN_BUTTON), has_to_scroll(tab)
            tab.click("nav .dish:last-child")
            tab.next_frames()
            expect_equal(tab.box(MAIN_BUTTON), before, f"the main button at {size}")
            outgrown += has_to_scroll(tab) and not had_to_scroll
    assert outgrown > 0, "the page outgrew none of these windows"


run(the_controls_stay_when_the_page_outgrows_the_window)
