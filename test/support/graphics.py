"""Restarts Chromium's graphics, and checks the road afterward."""
from .chromium import ANSWER_BUTTON

# A canvas is only lost if it's on a GPU, so these give Chromium one that's drawn in software.
SOFTWARE_GPU = [
    "--enable-gpu",
    "--use-angle=swiftshader",
    "--enable-unsafe-swiftshader",
    "--ignore-gpu-blocklist",
    "--enable-gpu-rasterization",
    "--disable-gpu-process-crash-limit",
    # With multisampling, a canvas's first frame has slightly different edges from the rest.
    "--msaa_is_slow",
]

# That GPU is slow, so the road is kept small.
SMALL = (360, 640)


def restart_graphics(tab, meanwhile=lambda: None):
    tab.evaluate("window.heard = []")
    for event in ["contextlost", "contextrestored"]:
        tab.each("canvas", f"it.on{event} = event => heard.push(event.type)")
    tab.browser.call("Browser.crashGpuProcess")
    tab.wait_until(lambda: "contextlost" in tab.evaluate("heard"), "the canvas is taken away")
    meanwhile()
    tab.wait_until(lambda: "contextrestored" in tab.evaluate("heard"), "the canvas is given back")


def expect_picture(tab, expected, what):
    tab.wait_until(lambda: tab.picture("canvas") == expected, f"the road shows {what}")


def wait_for_the_answer(tab):
    tab.wait_until(lambda: tab.texts(ANSWER_BUTTON) == ["Watch again"], "the sweep ends")
