#!/usr/bin/env python3
"""The picture comes back by itself when the browser restarts its graphics."""
import time

from support.chromium import ANSWER_BUTTON, PICKLED, TOAST, Tab, expect_equal, run

# A canvas is only lost if it's on a GPU, so these give Chromium one that's drawn in software.
SOFTWARE_GPU = [
    "--enable-gpu",
    "--use-angle=swiftshader",
    "--enable-unsafe-swiftshader",
    "--ignore-gpu-blocklist",
    "--enable-gpu-rasterization",
    "--disable-gpu-process-crash-limit",
]


def restart_graphics(tab, meanwhile=lambda: None):
    tab.evaluate("window.heard = []")
    for event in ["contextlost", "contextrestored"]:
        tab.each("canvas", f"it.on{event} = event => heard.push(event.type)")
    tab.browser.call("Browser.crashGpuProcess")
    tab.wait_until(lambda: "contextlost" in tab.evaluate("heard"), "the canvas is taken away")
    meanwhile()
    tab.wait_until(lambda: "contextrestored" in tab.evaluate("heard"), "the canvas is given back")


def expect_picture(tab, expected, what):
    tab.wait_until(lambda: tab.picture("canvas") == expected, f"the road shows {what}")


def wait_for_the_answer(tab):
    tab.wait_until(lambda: tab.texts(ANSWER_BUTTON) == ["Watch again"], "the sweep ends")


def a_round_goes_on_as_it_was(browser):
    with Tab(browser, TOAST) as tab:
        tab.cut_at(50)
        tab.set_slider(52)
        at_52_degrees = tab.picture("canvas")
        tab.set_slider(50)
        at_50_degrees = tab.picture("canvas")

        restart_graphics(tab)
        expect_picture(tab, at_50_degrees, "what it did before")
        tab.press("e")
        tab.press("e")
        expect_picture(tab, at_52_degrees, "one knife, at 52 degrees")
        tab.cut_at(33)
        expect_equal(tab.scores(), ["44", "99", "–"], "the scores")
        expect_equal(tab.each("#stars-toast .stars", "it.ariaLabel"), ["2 stars"], "the stars")


def the_sweep_goes_on_to_the_same_end(browser):
    with Tab(browser, TOAST) as tab:
        tab.click(ANSWER_BUTTON)
        wait_for_the_answer(tab)
        undisturbed = tab.picture("canvas")

    with Tab(browser, TOAST) as tab:
        tab.click(ANSWER_BUTTON)
        time.sleep(2)
        restart_graphics(tab)
        wait_for_the_answer(tab)
        expect_picture(tab, undisturbed, "the answer")


def pictures_of_a_round(browser, disturb):
    """Disturbs every phase of a round, and gives the picture at which each comes to rest."""
    with Tab(browser, PICKLED) as tab:
        for begin, finish in [
            (lambda: None, tab.wait_to_aim),
            (lambda: tab.press("g"), tab.wait_to_aim),
            (lambda: tab.press("c"), lambda: tab.press("g")),
            (lambda: tab.click(ANSWER_BUTTON), lambda: wait_for_the_answer(tab)),
            (lambda: None, lambda: None),
        ]:
            begin()
            disturb(tab)
            finish()
            yield tab.picture("canvas")


def no_phase_of_a_round_shows_a_trace_of_a_restart(browser):
    undisturbed = list(pictures_of_a_round(browser, lambda tab: None))
    restarted = list(pictures_of_a_round(browser, restart_graphics))
    matches = [one == other for one, other in zip(undisturbed, restarted)]
    expect_equal(matches, [True] * 5, "whether each phase's picture is right")


def expect_fresh_picture(tab):
    """A new size is painted from nothing, so going there and back shows what's right."""
    tab.wait_to_aim()
    shown = tab.picture("canvas")
    size = tab.evaluate("[innerWidth, innerHeight]")
    for each_size in [(600, 800), size]:
        tab.resize(*each_size)
        tab.next_frames()
    expect_picture(tab, shown, "the same when it's painted afresh")


def whatever_happens_while_the_graphics_are_away_is_shown(browser):
    with Tab(browser, TOAST) as tab:
        for meanwhile in [
            lambda: tab.press("e"),
            lambda: tab.resize(1100, 700),
            lambda: tab.click("nav .dish:last-child"),
        ]:
            restart_graphics(tab, meanwhile)
            expect_fresh_picture(tab)


# A browser keeps only some canvases on the GPU, and needn't give them all back together.
def any_one_canvas_may_be_wiped_by_itself(browser):
    with Tab(browser, TOAST) as tab:
        tab.wait_to_aim()
        tab.evaluate("""
            const pens = CanvasRenderingContext2D.prototype, drawImage = pens.drawImage
            window.used = new Set()
            pens.drawImage = function (source, ...rest) {
              used.add(this.canvas).add(source)
              drawImage.call(this, source, ...rest)
            }
        """)

        def canvases_in_a_frame():
            tab.evaluate("used.clear()")
            tab.press("e")
            tab.next_frames()
            return tab.evaluate("used.size")

        count = canvases_in_a_frame()
        assert count > 1, "no hidden canvas was found"
        for index in range(count):
            canvases_in_a_frame()
            before = tab.picture("canvas")
            tab.evaluate(f"""{{
                const canvas = [...used][{index}]
                canvas.getContext("2d").reset()
                canvas.dispatchEvent(new Event("contextrestored"))
            }}""")
            for key in "eq":
                tab.press(key)
                tab.next_frames()
            expect_picture(tab, before, f"what it did before canvas {index} was wiped")


run(
    a_round_goes_on_as_it_was,
    the_sweep_goes_on_to_the_same_end,
    no_phase_of_a_round_shows_a_trace_of_a_restart,
    whatever_happens_while_the_graphics_are_away_is_shown,
    any_one_canvas_may_be_wiped_by_itself,
    flags=SOFTWARE_GPU,
)
