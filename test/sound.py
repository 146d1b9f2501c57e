#!/usr/bin/env -S python3 -B
"""A sound is heard when it happens, or never."""
import time

from support.phone import chromium, saved_game

BELOW_THE_STAIRS = saved_game("ten", 18, 21)

# Listens to all that reaches the speaker. `peak` is its greatest level so far, from 0 to 1.
LISTENER = """
    window.peak = 0
    const connect = AudioNode.prototype.connect
    AudioNode.prototype.connect = function (to) {
        if (to instanceof AudioDestinationNode) {
            window.audio = to.context
            audio.ear ??= new AnalyserNode(audio, {fftSize: 32768})
            connect.call(this, audio.ear)
        }
        return connect.call(this, to)
    }
    const samples = new Float32Array(32768)
    setInterval(() => {
        window.audio?.ear.getFloatTimeDomainData(samples)
        for (const sample of samples) peak = Math.max(peak, Math.abs(sample))
    }, 50)
"""


def place_is(name):
    return f"document.querySelector('.place').innerText == '{name}'"


def expect_one_hop(phone):
    phone.wait_for("peak > 0")
    time.sleep(1)
    peak = phone.read("peak")
    assert 0.1 < peak < 0.125, f"one hop peaks at 0.12, and this peaked at {peak:.2f}"


def hops_before_the_first_touch_ends(browser):
    with browser.phone(BELOW_THE_STAIRS, LISTENER) as phone:
        phone.slide([(195, 450)], [(195, 380)])
        phone.wait_for(place_is("The landing"))
        phone.lift()
        time.sleep(1)
        assert phone.read("peak") == 0, "the hops up the stairs were played late"

        phone.slide([(195, 380)], [(195, 410)])
        phone.wait_for(place_is("On the stairs"))
        phone.lift()
        expect_one_hop(phone)


def a_bark_as_the_first_touch(browser):
    with browser.phone(BELOW_THE_STAIRS, LISTENER) as phone:
        phone.tap("Bark")
        phone.wait_for("peak > 0.2")


with chromium() as browser:
    a_bark_as_the_first_touch(browser)
    hops_before_the_first_touch_ends(browser)
