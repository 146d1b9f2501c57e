#!/usr/bin/env -S python3 -B
"""A sound is heard when it happens, or never."""
import time

from support.phone import chromium, saved_game, spot_at

BELOW_THE_STAIRS = saved_game("ten", 18, 21)

# Listens to all that reaches the speaker. `peak` is its greatest level so far, from 0 to 1.
LISTENER = """
    window.peak = 0
    const connect = AudioNode.prototype.connect
    AudioNode.prototype.connect = function (to) {
        if (to instanceof AudioDestinationNode) {
            window.audio = to.context
            audio.speaker ??= new GainNode(audio)
            if (!audio.ear) listenAfresh()
            connect.call(this, audio.speaker)
        }
        return connect.call(this, to)
    }
    function listenAfresh() {
        audio.ear = connect.call(audio.speaker, new AnalyserNode(audio, {fftSize: 32768}))
        peak = 0
    }
    const samples = new Float32Array(32768)
    setInterval(() => {
        window.audio?.ear.getFloatTimeDomainData(samples)
        for (const sample of samples) peak = Math.max(peak, Math.abs(sample))
    }, 50)
"""

# `tones` is how many have been started.
COUNTER = """
    window.tones = 0
    const start = OscillatorNode.prototype.start
    OscillatorNode.prototype.start = function (when) { tones += 1; start.call(this, when) }
"""


def place_is(name):
    return f"document.querySelector('.place').innerText == '{name}'"


def expect_one_hop(phone):
    phone.wait_for("peak > 0")
    time.sleep(1)
    peak = phone.read("peak")
    assert 0.1 < peak < 0.125, f"one hop peaks at 0.12, and this peaked at {peak:.2f}"


def hops_before_the_first_touch_ends(browser):
    with browser.phone(BELOW_THE_STAIRS, LISTENER) as phone:
        phone.slide([(195, 450)], [(195, 380)])
        phone.wait_for(place_is("The landing"))
        phone.lift()
        time.sleep(1)
        assert phone.read("peak") == 0, "the hops up the stairs were played late"

        phone.slide([(195, 380)], [(195, 410)])
        phone.wait_for(place_is("On the stairs"))
        phone.lift()
        expect_one_hop(phone)


def a_bark_as_the_first_touch(browser):
    with browser.phone(BELOW_THE_STAIRS, LISTENER) as phone:
        phone.tap("Bark")
        phone.wait_for("peak > 0.2")


def a_hop_just_before_sound_is_allowed(browser):
    with browser.phone(saved_game("ten", 18, 20), LISTENER + COUNTER) as phone:
        button = phone.middle_of("Bark")
        phone.touch("Start", (195, 450))
        phone.touch("Move", (195, 380))
        phone.wait_for(place_is("On the stairs"))
        phone.lift()
        phone.touch("Start", button)
        phone.lift()
        phone.wait_for("peak > 0.2")
        assert phone.read("tones") == 4, "a bark has four tones, and the hop was played with it"


# A browser can take sound away again, as for a phone call. These make Chromium act like that.
REFUSE = """
    window.requests = []
    audio.resume = () => new Promise(grant => requests.push(grant))
    audio.suspend()
"""
ALLOW = """
    listenAfresh()
    delete audio.resume
    audio.resume().then(() => requests.forEach(grant => grant()))
"""


def bark(phone):
    phone.wait_for("!document.querySelector('.woof')")
    phone.tap("Bark")


def hop(phone):
    phone.tap("Fetch the cushion")
    phone.tap("Put down the cushion")


def chime(phone):
    phone.tap("Sniff")
    phone.tap("Follow")
    phone.wait_for("document.querySelector('.find')")


def lullaby(phone):
    phone.tap("Sleep")
    phone.tap("Sleep anyway")


def expect_nothing_held_back(phone, name):
    time.sleep(1)
    phone.read(ALLOW)
    time.sleep(1)
    assert phone.read("peak") == 0, f"the {name} was played late"


def any_sound_while_sound_is_refused(browser):
    with browser.phone(BELOW_THE_STAIRS, LISTENER) as phone:
        bark(phone)
        phone.wait_for("peak > 0.2")
        for sound in [bark, hop, chime, lullaby]:
            time.sleep(1)
            phone.read(REFUSE)
            sound(phone)
            expect_nothing_held_back(phone, sound.__name__)

        phone.tap("Get up")
        bark(phone)
        phone.wait_for("peak > 0.2")


def a_tune_that_is_cut_off(browser):
    with browser.phone(BELOW_THE_STAIRS, LISTENER) as phone:
        lullaby(phone)
        phone.wait_for("peak > 0")
        phone.read(REFUSE)
        expect_nothing_held_back(phone, "rest of the lullaby")


# It's what another tab would do, by taking a step before this one has got up.
SAVE_IN_ANOTHER_TAB = """{
    const other = document.body.appendChild(document.createElement('iframe')).contentWindow
    for (const [key, text] of Object.entries(localStorage)) {
        other.localStorage[key] = text.replace(/"heading":[^,]*/, '"heading":1')
    }
}"""


def waking_on_a_toy(browser):
    # The bone will be on the kitchen table, which the cushion leads to by way of the chair.
    save = saved_game("twelve", 32, 20)
    save["outing"].update(spot=spot_at(32, 20) + 1, cushion={"lying": spot_at(31, 21)})
    for gets_up in [True, False]:
        with browser.phone(save, LISTENER + COUNTER) as phone:
            lullaby(phone)
            phone.wait_for(phone.button("Get up"))
            assert phone.read("tones") == 4, "a lullaby has four tones, and the chime has to wait"
            if gets_up:
                phone.tap("Get up")
            else:
                phone.read(SAVE_IN_ANOTHER_TAB)
            phone.wait_for("document.querySelector('.find h3')?.innerText == 'The bone'")
            time.sleep(1)
            assert phone.read("tones") == (7 if gets_up else 4), "only getting up plays the chime"


with chromium() as browser:
    a_bark_as_the_first_touch(browser)
    hops_before_the_first_touch_ends(browser)
    a_hop_just_before_sound_is_allowed(browser)
    any_sound_while_sound_is_refused(browser)
    a_tune_that_is_cut_off(browser)
    waking_on_a_toy(browser)
