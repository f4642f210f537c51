"""Reads back the colors that the window really shows."""

SCALE = 3


def contrast(one, other):
    """WCAG's ratio of two luminances, from 1 to 21."""
    return (max(one, other) + 0.05) / (min(one, other) + 0.05)


class Screen:
    """A picture of the window. It's decoded by the browser, since Python can't read a PNG."""

    def __init__(self, tab):
        self.tab = tab
        tab.next_frames()
        width, height = tab.evaluate("[innerWidth, innerHeight]")
        clip = {"x": 0, "y": 0, "width": width, "height": height, "scale": SCALE}
        png = tab.call("Page.captureScreenshot", clip=clip)["data"]
        tab.evaluate(f"""(async () => {{
            const image = await createImageBitmap(new Blob([Uint8Array.fromBase64("{png}")]))
            window.shot = new OffscreenCanvas(image.width, image.height).getContext("2d")
            shot.drawImage(image, 0, 0)
        }})()""")

    def luminances(self, x, y, width=0, height=0):
        """For each pixel of a box, row by row. With no size, that's one pixel."""
        box = [round(x * SCALE), round(y * SCALE)]
        box += [max(1, round(width * SCALE)), max(1, round(height * SCALE))]
        data = self.tab.evaluate(f"[...shot.getImageData(...{box}).data]")
        linear = [c / 255 / 12.92 if c <= 10 else ((c / 255 + 0.055) / 1.055) ** 2.4 for c in data]
        return [
            0.2126 * linear[i] + 0.7152 * linear[i + 1] + 0.0722 * linear[i + 2]
            for i in range(0, len(linear), 4)
        ]

    def stands_out(self, x, y, width=0, height=0):
        """Whether each pixel of a box is easy to see against the page's margin."""
        [paper] = self.luminances(2, 200)
        return [contrast(pixel, paper) >= 4.5 for pixel in self.luminances(x, y, width, height)]
