#!/usr/bin/env python3
"""A double click is one press, however slow the mouse's setting lets it be."""
import time

from support.chromium import ANSWER_BUTTON, TOAST, Tab, expect_equal, run

SWITCH = ".guide input"


def double_click(tab, control, gap):
    spot = tab.middle_of(control)
    tab.click_at(spot, count=1)
    time.sleep(gap)
    tab.click_at(spot, count=2)
    tab.next_frames()


def guide(tab):
    return tab.each(SWITCH, "it.checked") + tab.texts("#guide-price")


def a_slow_double_click_neither_skips_the_sweep_nor_starts_it_over(browser):
    with Tab(browser, TOAST) as tab:
        tab.wait_to_aim()
        double_click(tab, ANSWER_BUTTON, 0.65)
        expect_equal(tab.texts(ANSWER_BUTTON), ["Skip ahead"], "after Show answer")
        time.sleep(1)
        double_click(tab, ANSWER_BUTTON, 0.65)
        expect_equal(tab.texts(ANSWER_BUTTON), ["Watch again"], "after Skip ahead")


def a_double_click_switches_the_guide_once(browser):
    with Tab(browser, TOAST) as tab:
        tab.wait_to_aim()
        double_click(tab, SWITCH, 0.15)
        expect_equal(guide(tab), [True, "Paid for"], "after a double click")
        time.sleep(2)
        tab.click(SWITCH)
        tab.next_frames()
        expect_equal(guide(tab), [False, "Paid for"], "after another click")


run(
    a_slow_double_click_neither_skips_the_sweep_nor_starts_it_over,
    a_double_click_switches_the_guide_once,
)
