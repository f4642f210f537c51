#!/usr/bin/env python3
"""A high-contrast theme, light or dark, shows the true stars and the scales."""
import json

from support.chromium import ANSWER_BUTTON, PICKLED, TOAST, Tab, expect_equal, run
from support.pixels import SCALE, Screen


def stop_the_clock(tab):
    """Gives every frame the same time, so that a win's sign stays up."""
    tab.evaluate("""
        const request = requestAnimationFrame
        window.requestAnimationFrame = draw => request(() => draw(0))
    """)
    tab.next_frames()


def in_each_theme(browser, link):
    for theme in ["light", "dark"]:
        media = {"forced-colors": "active", "prefers-color-scheme": theme}
        with Tab(browser, link, media={**media, "prefers-reduced-motion": "reduce"}) as tab:
            stop_the_clock(tab)
            yield theme, tab


def stars_seen(tab, rows):
    """Draws each row as it looks: ★ if a star's middle is inked, and ☆ if only its edge is."""
    screen = Screen(tab, tab.boxes(rows))

    def star(row, place):
        width = row["width"] / 3
        left = row["x"] + place * width
        if screen.stands_out(left + width / 2, row["y"] + row["height"] * 0.55) == [True]:
            return "★"
        return "☆" if any(screen.stands_out(left, row["y"], width, row["height"])) else "?"

    return ["".join(star(row, place) for place in range(3)) for row in tab.boxes(rows)]


def lower_sides(tab):
    """For each seesaw, whose end is seen to be lower."""
    screen = Screen(tab, tab.boxes(".beam"))

    def depth(beam, part):
        inked = screen.stands_out(beam["x"] + part * beam["width"], beam["y"], 0, beam["height"])
        assert any(inked), "the end of a beam can't be seen"
        return inked.index(True) / SCALE

    drops = [depth(beam, 0.1) - depth(beam, 0.9) for beam in tab.boxes(".beam")]
    return ["Mo" if drop > 1 else "Bert" if drop < -1 else "level" for drop in drops]


def a_win_at_the_last_try_shows_one_star(browser):
    for theme, tab in in_each_theme(browser, TOAST):
        for angle in [50, 60, 33]:
            tab.cut_at(angle)
        expect_equal(tab.scores(), ["44", "26", "99"], "the scores")
        expect_equal(stars_seen(tab, ".win-sign .stars"), ["★☆☆"], f"the {theme} sign")
        expect_equal(stars_seen(tab, "nav .stars"), ["★☆☆"] + ["☆☆☆"] * 7, f"the {theme} menu")


def the_beams_dip_on_the_heavy_side(browser):
    for theme, tab in in_each_theme(browser, TOAST):
        tab.cut_at(50)
        expect_equal(lower_sides(tab), ["Mo", "Mo"], f"the {theme} beams")


def every_count_of_stars_looks_like_itself_whether_or_not_its_dish_is_in_play(browser):
    record = json.dumps({"stars": {"sandwich": 1, "decker": 2, "platter": 3}})
    for theme, tab in in_each_theme(browser, TOAST):
        tab.evaluate(f"""
            localStorage.record = {record!r}
            dispatchEvent(new StorageEvent("storage", {{key: "record", storageArea: localStorage}}))
        """)
        for dish in range(1, 5):
            tab.each(f"nav .dish:nth-child({dish})", "it.click()")
            expected = ["☆☆☆", "★☆☆", "★★☆", "★★★"] + ["☆☆☆"] * 4
            expect_equal(stars_seen(tab, "nav .stars"), expected, f"the {theme} menu at dish {dish}")


def every_beam_shows_level_and_tilted_either_way(browser):
    for theme, tab in in_each_theme(browser, PICKLED):
        expect_equal(lower_sides(tab), ["level"] * 3, f"the {theme} beams before a cut")
        tab.cut_at(254)
        expect_equal(lower_sides(tab), ["Mo", "Mo", "Bert"], f"the {theme} beams")


def no_words_in_the_panel_fade_into_the_page(browser):
    for theme, tab in in_each_theme(browser, TOAST):
        tab.cut_at(50)
        tab.click(ANSWER_BUTTON)
        leaves = ".panel :not(:has(*), :empty, .sr-only)"
        screen = Screen(tab, tab.boxes(leaves))
        faint = [
            words
            for words, box in zip(tab.texts(leaves), tab.boxes(leaves))
            if not any(screen.stands_out(box["x"], box["y"], box["width"], box["height"]))
        ]
        expect_equal(faint, [], f"the faint words in the {theme} theme")


run(
    a_win_at_the_last_try_shows_one_star,
    the_beams_dip_on_the_heavy_side,
    every_count_of_stars_looks_like_itself_whether_or_not_its_dish_is_in_play,
    every_beam_shows_level_and_tilted_either_way,
    no_words_in_the_panel_fade_into_the_page,
)
