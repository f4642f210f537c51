"""Reads back the colors that the window really shows."""
import math
import re

SCALE = 3


def luminance(color):
    red, green, blue = [
        part / 255 / 12.92 if part <= 10 else ((part / 255 + 0.055) / 1.055) ** 2.4
        for part in color[:3]
    ]
    return 0.2126 * red + 0.7152 * green + 0.0722 * blue


def contrast(one, other):
    """WCAG's ratio of two colors, from 1 to 21."""
    darker, lighter = sorted([luminance(one), luminance(other)])
    return (lighter + 0.05) / (darker + 0.05)


class Screen:
    """A picture of some boxes. It's decoded by the browser, since Python can't read a PNG."""

    def __init__(self, tab, boxes):
        self.tab = tab
        [paper] = tab.each("body", "getComputedStyle(it).backgroundColor")
        self.paper = [int(part) for part in re.findall(r"\d+", paper)]
        self.left = math.floor(min(box["left"] for box in boxes))
        self.top = math.floor(min(box["top"] for box in boxes))
        clip = {"x": self.left, "y": self.top, "scale": SCALE}
        clip["width"] = math.ceil(max(box["right"] for box in boxes)) + 1 - self.left
        clip["height"] = math.ceil(max(box["bottom"] for box in boxes)) + 1 - self.top
        png = tab.call("Page.captureScreenshot", clip=clip)["data"]
        tab.evaluate(f"""(async () => {{
            const bytes = Uint8Array.from(atob("{png}"), letter => letter.charCodeAt(0))
            const image = await createImageBitmap(new Blob([bytes]))
            window.shot = new OffscreenCanvas(image.width, image.height).getContext("2d")
            shot.drawImage(image, 0, 0)
        }})()""")

    def stands_out(self, x, y, width=0, height=0):
        """Whether each pixel of a box is easy to see on the page. With no size, it's one pixel."""
        box = [round((x - self.left) * SCALE), round((y - self.top) * SCALE)]
        box += [max(1, round(width * SCALE)), max(1, round(height * SCALE))]
        data = bytes.fromhex(self.tab.evaluate(f"""
            [...shot.getImageData(...{box}).data].map(n => n.toString(16).padStart(2, 0)).join("")
        """))
        return [contrast(data[i : i + 4], self.paper) >= 4.5 for i in range(0, len(data), 4)]
