#!/usr/bin/env python3
"""It doesn't matter when the browser restarts its graphics, or what happens meanwhile."""
from support.chromium import ANSWER_BUTTON, PICKLED, TOAST, Tab, expect_equal, run
from support.graphics import (
    SMALL, SOFTWARE_GPU, expect_picture, restart_graphics, wait_for_the_answer,
)


def pictures_of_a_round(browser, disturb):
    """Disturbs every phase of a round, and gives the picture at which each comes to rest."""
    with Tab(browser, PICKLED, SMALL) as tab:
        for begin, finish in [
            (lambda: None, tab.wait_to_aim),
            (lambda: tab.press("g"), tab.wait_to_aim),
            (lambda: tab.press("c"), lambda: tab.press("g")),
            (lambda: tab.click(ANSWER_BUTTON), lambda: wait_for_the_answer(tab)),
            (lambda: None, lambda: None),
        ]:
            begin()
            disturb(tab)
            finish()
            yield tab.picture("canvas")


def no_phase_of_a_round_shows_a_trace_of_a_restart(browser):
    undisturbed = list(pictures_of_a_round(browser, lambda tab: None))
    restarted = list(pictures_of_a_round(browser, restart_graphics))
    matches = [one == other for one, other in zip(undisturbed, restarted)]
    expect_equal(matches, [True] * 5, "whether each phase's picture is right")


def expect_fresh_picture(tab):
    """A new size is painted from nothing, so going there and back shows what's right."""
    tab.wait_to_aim()
    shown = tab.picture("canvas")
    size = tab.evaluate("[innerWidth, innerHeight]")
    for each_size in [(320, 640), size]:
        tab.resize(*each_size)
        tab.next_frames()
    expect_picture(tab, shown, "the same when it's painted afresh")


def whatever_happens_while_the_graphics_are_away_is_shown(browser):
    with Tab(browser, TOAST, SMALL, media={"prefers-reduced-motion": "reduce"}) as tab:
        for meanwhile in [
            lambda: tab.press("e"),
            lambda: tab.resize(400, 640),
            lambda: tab.each("nav .dish:last-child", "it.click()"),
        ]:
            restart_graphics(tab, meanwhile)
            expect_fresh_picture(tab)


run(
    no_phase_of_a_round_shows_a_trace_of_a_restart,
    whatever_happens_while_the_graphics_are_away_is_shown,
    flags=SOFTWARE_GPU,
)
