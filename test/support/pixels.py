"""Finds what Chromium paints for an element, from pictures of the page with and without it."""

import json
import statistics

READ_BOXES = """async (png, boxes) => {
    const bytes = Uint8Array.from(atob(png), letter => letter.charCodeAt(0));
    const picture = await createImageBitmap(new Blob([bytes]));
    const canvas = new OffscreenCanvas(picture.width, picture.height).getContext('2d');
    canvas.drawImage(picture, 0, 0);
    return boxes.map(box => [...canvas.getImageData(...box).data]);
}"""


def each(tab, selector, expression):
    matches = f"[...document.querySelectorAll({json.dumps(selector)})]"
    return tab.run(f"{matches}.map(it => {expression})")


def read_boxes(tab, boxes):
    png = tab.send("Page.captureScreenshot")["data"]
    pictures = tab.run(f"({READ_BOXES})('{png}', {boxes})")
    return [list(zip(rgba[0::4], rgba[1::4], rgba[2::4])) for rgba in pictures]


def luminance(color):
    red, green, blue = (((part / 255 + 0.055) / 1.055) ** 2.4 for part in color)
    return 0.2126 * red + 0.7152 * green + 0.0722 * blue


def contrast(one, other):
    darker, lighter = sorted([luminance(one), luminance(other)])
    return (lighter + 0.05) / (darker + 0.05)


class Paint:
    def __init__(self, width, pixels, behind):
        self.width, self.pixels = width, pixels

        # The pixels that have the contrast which WCAG asks of a drawing.
        self.clear = [at for at, pair in enumerate(zip(pixels, behind)) if contrast(*pair) >= 3]
        self.length = len({at % width for at in self.clear})

    def middle(self):
        """The pixels that are well inside the edge."""
        rows = [self.pixels[at : at + self.width] for at in range(0, len(self.pixels), self.width)]
        return [pixel for row in rows[5:-5] for pixel in row[5:-5]]

    def fill(self):
        return statistics.mode(self.middle())


def paints(tab, selector, margin=0):
    """One for each match. They all have to be in the window, and to keep still."""
    rects = each(tab, selector, "it.getBoundingClientRect().toJSON()")
    assert rects, f"nothing matches {selector}"
    grown = {"x": -margin, "y": -margin, "width": 2 * margin, "height": 2 * margin}
    boxes = [[round(rect[part] + more) for part, more in grown.items()] for rect in rects]
    shown = read_boxes(tab, boxes)
    each(tab, selector, "it.style.visibility = 'hidden'")
    hidden = read_boxes(tab, boxes)
    each(tab, selector, "it.style.visibility = ''")
    return [Paint(box[2], *pair) for box, *pair in zip(boxes, shown, hidden)]
