#!/usr/bin/env python3
"""Where the browser won't copy a link, the page shows it for the player to copy."""
import time

from support.chromium import TOAST, Tab, expect_equal, run


def refuse_the_clipboard(tab):
    for is_raw in [False, True]:
        permission = {"name": "clipboard-write", "allowWithoutSanitization": is_raw}
        details = {"permission": permission, "setting": "denied", **tab.context}
        tab.browser.call("Browser.setPermission", **details)


def the_link_is_shown_and_stays(browser):
    with Tab(browser, TOAST) as tab:
        refuse_the_clipboard(tab)
        tab.wait_to_aim()
        origin = tab.evaluate("location.origin")
        message = f"This browser wouldn't copy it. The link is {origin}/?lunch=toast&seed=9"

        def is_shown():
            return message in tab.evaluate("document.body.innerText").splitlines()

        tab.click('[aria-label="Copy a link to this lunch"]')
        tab.wait_until(is_shown, "the link is shown")
        time.sleep(10)
        expect_equal(is_shown(), True, "whether it's still shown")


run(the_link_is_shown_and_stays)
