#!/usr/bin/env python3
"""A double click is one press, however slow the mouse's setting lets it be."""
import time

from support.chromium import ANSWER_BUTTON, MAIN_BUTTON, TOAST, Tab, expect_equal, run

SWITCH = ".guide input"


def double_click(tab, control, gap):
    spot = tab.middle_of(control)
    tab.click_at(spot, count=1)
    time.sleep(gap)
    tab.click_at(spot, count=2)
    tab.next_frames()


def guide(tab):
    return tab.each(SWITCH, "it.checked") + tab.texts("#guide-price")


def a_slow_double_click_neither_skips_the_sweep_nor_starts_it_over(browser):
    with Tab(browser, TOAST) as tab:
        tab.wait_to_aim()
        double_click(tab, ANSWER_BUTTON, 0.65)
        expect_equal(tab.texts(ANSWER_BUTTON), ["Skip ahead"], "after Show answer")
        time.sleep(1)
        double_click(tab, ANSWER_BUTTON, 0.65)
        expect_equal(tab.texts(ANSWER_BUTTON), ["Watch again"], "after Skip ahead")


def a_double_click_switches_the_guide_once(browser):
    with Tab(browser, TOAST) as tab:
        tab.wait_to_aim()
        double_click(tab, SWITCH, 0.15)
        expect_equal(guide(tab), [True, "Paid for"], "after a double click")
        time.sleep(2)
        tab.click(SWITCH)
        tab.next_frames()
        expect_equal(guide(tab), [False, "Paid for"], "after another click")


def what_shows(tab):
    """All that a press can change, but for the scales, which move during a sweep."""
    return tab.texts("h2, h4, .commentary, .controls") + guide(tab)


def what_each_press_shows(browser, press):
    """Gives every control each of its jobs, in a round that the guide wins and the one after."""
    with Tab(browser, "/?lunch=platter&seed=26", media={"prefers-reduced-motion": "reduce"}) as tab:
        for control, words in [
            (MAIN_BUTTON, "Cut and weigh"),
            (".try.made small", "Cut 1"),
            (SWITCH, ""),
            (SWITCH, ""),
            (".guide span", "Bread guide"),
            (MAIN_BUTTON, "Cut and weigh"),
            (ANSWER_BUTTON, "Skip ahead"),
            (ANSWER_BUTTON, "Watch again"),
            (MAIN_BUTTON, "Next lunch"),
            (ANSWER_BUTTON, "Show answer"),
            (MAIN_BUTTON, "Another helping"),
        ]:
            tab.wait_until(lambda: tab.texts(control) == [words], f"a control says {words}")
            press(tab, control)
            yield what_shows(tab)
            time.sleep(0.6)


def every_slow_double_click_does_just_what_one_click_does(browser):
    def click(tab, control):
        tab.click(control)
        time.sleep(0.65)

    single = list(what_each_press_shows(browser, click))
    double = what_each_press_shows(browser, lambda tab, control: double_click(tab, control, 0.65))
    for index, shown in enumerate(double):
        expect_equal(shown, single[index], f"press {index + 1}")


run(
    a_slow_double_click_neither_skips_the_sweep_nor_starts_it_over,
    a_double_click_switches_the_guide_once,
    every_slow_double_click_does_just_what_one_click_does,
)
