#!/usr/bin/env python3
"""Starts the show on the built page, and listens to Ruby's first solo and to the first duet.

The claims stop at the list of cues. This checks that Web Audio turns them into sound, at the right
times and on the right side. browser/record.js has the page render its sound to memory.
"""
import math

from browser.chromium import blank_tab, page_script

# TEA is -|.|.- and lands on beats 3, 7, 10 and 11, which are 0.2 seconds each.
STEPS = [(0.62, "heel"), (1.42, "toe"), (2.02, "toe"), (2.22, "heel")]

# With NET's rests too, they land on these beats. The band plays until beat 16.
DUET_STEPS = {4: "heel", 8: "toe", 11: "toe", 14: "heel"}


def record(*buttons):
    with blank_tab() as tab:
        tab.run_before_page(page_script("record.js"))
        tab.visit()
        tab.click(*buttons)
        recording = tab.run("() => recording()")
    assert recording, "the page made no sound"
    return recording


def loudness(samples):
    return math.sqrt(sum(sample * sample for sample in samples) / len(samples))


def brightness(samples):
    """High notes change more from one sample to the next than low ones that are as loud."""
    return loudness([b - a for a, b in zip(samples, samples[1:])]) / loudness(samples)


def check_solo(recording):
    rate = recording["rate"]

    def during(start, end, side="left"):
        return recording[side][round(start * rate):round(end * rate)]

    assert max(map(abs, recording["left"] + recording["right"])) < 1, "the sound clips"

    # The noise differs from run to run, so each limit is far from what's usual.
    for start, step in STEPS:
        name = f"the {step} at {start} s"
        attack = during(start, start + 0.03)
        assert loudness(attack) > 0.03, f"{name} can't be heard"
        before = during(start - 0.03, start)
        assert loudness(attack) > 5 * loudness(before), f"{name} is off its beat"
        right = during(start, start + 0.03, "right")
        assert loudness(attack) > 1.5 * loudness(right), f"{name} isn't on Ruby's side"
        assert (brightness(attack) > 0.45) == (step == "toe"), f"{name} sounds like the other step"


def step_in(attack):
    """A toe is sharper than the brush, and a heel is louder than the bass."""
    if loudness(attack) * brightness(attack) > 0.065:
        return "toe"
    return "heel" if loudness(attack) > 0.18 else None


def check_duet(recording):
    rate = recording["rate"]
    for side in ["left", "right"]:
        assert max(map(abs, recording[side])) < 1, "the duet clips"
        starts = [round((0.02 + 0.2 * beat) * rate) for beat in range(22)]
        attacks = [recording[side][start:start + round(0.03 * rate)] for start in starts]
        heard = {beat: step for beat in range(16) if (step := step_in(attacks[beat]))}
        assert heard == DUET_STEPS, f"the steps on the {side} are {heard}"
        assert loudness(attacks[2]) > 0.07, "the bass can't be heard"
        assert loudness(attacks[21]) > 0.04, "the fanfare can't be heard"


check_solo(record("Start the show"))

# The sound is off until the answer is ready, so that the duet is all that's recorded.
check_duet(record("Mute", "Start the show", "Hint", "Hint", "Mute", "Put it in lights"))
