#!/usr/bin/env python3
"""The picture comes back by itself when the browser restarts its graphics."""
import time

from support.chromium import ANSWER_BUTTON, TOAST, Tab, expect_equal, run

# A canvas is only lost if it's on a GPU, so these give Chromium one that's drawn in software.
SOFTWARE_GPU = [
    "--enable-gpu",
    "--use-angle=swiftshader",
    "--enable-unsafe-swiftshader",
    "--ignore-gpu-blocklist",
    "--enable-gpu-rasterization",
    "--disable-gpu-process-crash-limit",
]


def restart_graphics(tab):
    tab.evaluate("window.heard = []")
    for event in ["contextlost", "contextrestored"]:
        tab.each("canvas", f"it.on{event} = event => heard.push(event.type)")
    tab.browser.call("Browser.crashGpuProcess")
    tab.wait_until(lambda: "contextrestored" in tab.evaluate("heard"), "the canvas is given back")


def expect_picture(tab, expected, what):
    tab.wait_until(lambda: tab.picture("canvas") == expected, f"the road shows {what}")


def wait_for_the_answer(tab):
    tab.wait_until(lambda: tab.texts(ANSWER_BUTTON) == ["Watch again"], "the sweep ends")


def a_round_goes_on_as_it_was(browser):
    with Tab(browser, TOAST) as tab:
        tab.cut_at(50)
        tab.set_slider(52)
        at_52_degrees = tab.picture("canvas")
        tab.set_slider(50)
        at_50_degrees = tab.picture("canvas")

        restart_graphics(tab)
        expect_picture(tab, at_50_degrees, "what it did before")
        tab.press("e")
        tab.press("e")
        expect_picture(tab, at_52_degrees, "one knife, at 52 degrees")
        tab.cut_at(33)
        expect_equal(tab.scores(), ["44", "99", "–"], "the scores")
        expect_equal(tab.each("#stars-toast .stars", "it.ariaLabel"), ["2 stars"], "the stars")


def the_sweep_goes_on_to_the_same_end(browser):
    with Tab(browser, TOAST) as tab:
        tab.click(ANSWER_BUTTON)
        wait_for_the_answer(tab)
        undisturbed = tab.picture("canvas")

    with Tab(browser, TOAST) as tab:
        tab.click(ANSWER_BUTTON)
        time.sleep(2)
        restart_graphics(tab)
        wait_for_the_answer(tab)
        expect_picture(tab, undisturbed, "the answer")


run(a_round_goes_on_as_it_was, the_sweep_goes_on_to_the_same_end, flags=SOFTWARE_GPU)
