#!/usr/bin/env -S python3 -B
"""However a phone has been zoomed, a pinch takes the game back to its own size."""
from support.phone import chromium, saved_game

HALL = saved_game("eight", 21, 22)


def scale(phone):
    phone.settle()
    return phone.read("visualViewport.scale")


def pinch(phone, x, y, before, after):
    """Two fingers, one on each side of a point, go from one distance from it to another."""
    phone.slide([(x - before, y), (x + before, y)], [(x - after, y), (x + after, y)])
    phone.lift()


def spread_above(phone, label):
    x, y = phone.middle_of(label)
    pinch(phone, x, y - 40, 40, 100)
    assert scale(phone) >= 2, "a dialog can be enlarged"


def spread_in_middle(phone):
    width, height = phone.read("[visualViewport.width, visualViewport.height]")
    pinch(phone, width / 2, height * 0.55, width * 0.15, width * 0.4)
    phone.settle()


def expect_way_back(phone):
    phone.wait_for("!document.querySelector('dialog')")
    phone.settle()

    # One pinch has room to undo about half of the greatest zoom.
    for _ in range(2):
        width, height = phone.read("[visualViewport.width, visualViewport.height]")
        pinch(phone, width / 2, height / 2, width * 0.45, width * 0.05)
        phone.settle()
    assert scale(phone) == 1, f"the game is stuck at {scale(phone):.1f} times its size"
    assert phone.read("""[...document.querySelectorAll('button')].every(button => {
        const box = button.getBoundingClientRect(), view = visualViewport
        return box.left >= view.offsetLeft && box.right <= view.offsetLeft + view.width
            && box.top >= view.offsetTop && box.bottom <= view.offsetTop + view.height
    })"""), "every button is in sight"


def after_the_warning(browser):
    with browser.phone(HALL) as phone:
        phone.tap("Sleep")
        spread_above(phone, "Keep looking")
        phone.tap("Keep looking")
        expect_way_back(phone)


# A game, the taps that lead to a dialog, and the button that closes it.
DIALOGS = [
    (None, [], "Start exploring"),
    (HALL, ["How to play", "Another house"], "Stay here"),
    (HALL, ["Sleep"], "Keep looking"),
    (HALL, ["Sleep", "Sleep anyway"], "Get up"),
    (HALL, ["Keepsake plan", "Keepsakes"], "Close"),
    (saved_game("fourteen", 21, 22), ["Finish"], "Keep exploring"),
]


def after_any_dialog(browser):
    for save, taps, closer in DIALOGS:
        with browser.phone(save) as phone:
            for label in taps:
                phone.tap(label)
            phone.wait_for(phone.button(closer))
            for _ in range(2):
                spread_in_middle(phone)
            assert scale(phone) > 4, f"the dialog with {closer} can be enlarged"

            # The button may be out of sight by now.
            phone.read(f"{phone.button(closer)}.click()")
            expect_way_back(phone)


def after_a_reload(browser):
    with browser.phone(HALL) as phone:
        phone.tap("Sleep")
        spread_above(phone, "Keep looking")
        phone.reload()
        expect_way_back(phone)


def after_a_spread_on_the_tally(browser):
    with browser.phone(HALL) as phone:
        pinch(phone, 325, 95, 40, 160)
        assert scale(phone) > 1.5
        expect_way_back(phone)


def expect_dragging_walks(phone):
    """Even with a second finger on the view, which mustn't stop the walk or zoom the page."""
    before = phone.read("document.querySelector('.marker').style.cssText")
    phone.slide([(100, 400), (200, 400)], [(100, 300), (350, 500)])
    phone.wait_for(f"document.querySelector('.marker').style.cssText != {before!r}")
    assert phone.read("document.querySelector('.stick') != null") and scale(phone) == 1
    phone.lift()


def walking_is_as_it_was(browser):
    with browser.phone(HALL) as phone:
        expect_dragging_walks(phone)
        phone.tap("Sleep")
        spread_above(phone, "Keep looking")
        phone.tap("Keep looking")
        expect_way_back(phone)
        expect_dragging_walks(phone)


with chromium() as browser:
    after_the_warning(browser)
    after_any_dialog(browser)
    after_a_reload(browser)
    after_a_spread_on_the_tally(browser)
    walking_is_as_it_was(browser)
