#!/usr/bin/env python3
"""The picture comes back by itself when the browser restarts its graphics."""
import time

from support.chromium import ANSWER_BUTTON, TOAST, Tab, expect_equal, run
from support.graphics import (
    SMALL, SOFTWARE_GPU, expect_picture, restart_graphics, wait_for_the_answer,
)


def a_round_goes_on_as_it_was(browser):
    with Tab(browser, TOAST, SMALL) as tab:
        tab.cut_at(50)
        tab.set_slider(52)
        at_52_degrees = tab.picture("canvas")
        tab.set_slider(50)
        at_50_degrees = tab.picture("canvas")

        restart_graphics(tab)
        expect_picture(tab, at_50_degrees, "what it did before")
        tab.press("e")
        tab.press("e")
        expect_picture(tab, at_52_degrees, "one knife, at 52 degrees")
        tab.cut_at(33)
        expect_equal(tab.scores(), ["44", "99", "–"], "the scores")
        expect_equal(tab.each("#stars-toast .stars", "it.ariaLabel"), ["2 stars"], "the stars")


def the_sweep_goes_on_to_the_same_end(browser):
    with Tab(browser, TOAST, SMALL) as tab:
        tab.click(ANSWER_BUTTON)
        wait_for_the_answer(tab)
        undisturbed = tab.picture("canvas")

    with Tab(browser, TOAST, SMALL) as tab:
        tab.click(ANSWER_BUTTON)
        time.sleep(2)
        restart_graphics(tab)
        wait_for_the_answer(tab)
        expect_picture(tab, undisturbed, "the answer")


# A browser keeps only some canvases on the GPU, and needn't give them all back together.
def any_one_canvas_may_be_wiped_by_itself(browser):
    with Tab(browser, TOAST, SMALL) as tab:
        tab.wait_to_aim()
        tab.evaluate("""
            const pens = CanvasRenderingContext2D.prototype, drawImage = pens.drawImage
            window.used = new Set()
            pens.drawImage = function (source, ...rest) {
              used.add(this.canvas).add(source)
              drawImage.call(this, source, ...rest)
            }
        """)

        def canvases_in_a_frame():
            tab.evaluate("used.clear()")
            tab.press("e")
            tab.next_frames()
            return tab.evaluate("used.size")

        count = canvases_in_a_frame()
        assert count > 1, "no hidden canvas was found"
        for index in range(count):
            canvases_in_a_frame()
            before = tab.picture("canvas")
            tab.evaluate(f"""{{
                const canvas = [...used][{index}]
                canvas.getContext("2d").reset()
                canvas.dispatchEvent(new Event("contextrestored"))
            }}""")
            for key in "eq":
                tab.press(key)
                tab.next_frames()
            expect_picture(tab, before, f"what it did before canvas {index} was wiped")


run(
    a_round_goes_on_as_it_was,
    the_sweep_goes_on_to_the_same_end,
    any_one_canvas_may_be_wiped_by_itself,
    flags=SOFTWARE_GPU,
)
