#!/usr/bin/env -S python3 -B
"""However a phone has been zoomed, a pinch takes the game back to its own size."""
from support.phone import chromium, saved_game

HALL = saved_game("eight", 21, 22)


def scale(phone):
    phone.settle()
    return phone.read("visualViewport.scale")


def pinch(phone, x, y, before, after):
    """Two fingers, one on each side of a point, go from one distance from it to another."""
    phone.slide([(x - before, y), (x + before, y)], [(x - after, y), (x + after, y)])
    phone.lift()


def spread_above(phone, label):
    x, y = phone.middle_of(label)
    pinch(phone, x, y - 40, 40, 100)
    assert scale(phone) >= 2, "a dialog can be enlarged"


def expect_way_back(phone):
    phone.wait_for("!document.querySelector('dialog')")
    phone.settle()

    # One pinch has room to undo about half of the greatest zoom.
    for _ in range(2):
        width, height = phone.read("[visualViewport.width, visualViewport.height]")
        pinch(phone, width / 2, height / 2, width * 0.45, width * 0.05)
        phone.settle()
    assert scale(phone) == 1, f"the game is stuck at {scale(phone):.1f} times its size"
    assert phone.read("""[...document.querySelectorAll('button')].every(button => {
        const box = button.getBoundingClientRect(), view = visualViewport
        return box.left >= view.offsetLeft && box.right <= view.offsetLeft + view.width
            && box.top >= view.offsetTop && box.bottom <= view.offsetTop + view.height
    })"""), "every button is in sight"


def after_the_warning(browser):
    with browser.phone(HALL) as phone:
        phone.tap("Sleep")
        spread_above(phone, "Keep looking")
        phone.tap("Keep looking")
        expect_way_back(phone)


with chromium() as browser:
    after_the_warning(browser)
