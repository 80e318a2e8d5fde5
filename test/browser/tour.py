"""A walk through the whole page, for checks that have to hold on every screen."""

# Dances go by the frames' times, so this has each of them over at once.
HURRY = """{
  const nextFrame = requestAnimationFrame;
  requestAnimationFrame = draw => nextFrame(time => draw(time * 1000));
}"""


def open_page(tab):
    tab.run_before_page(HURRY)
    tab.visit()
    tab.click("Mute")


def tour(tab):
    """Goes to each screen, with everything on it that it can show, and yields its name."""
    yield "the lobby"
    tab.click("Start the show")
    tab.press(*"net", "Enter")
    yield "an answer in lights"
    tab.press("Enter", *"sew", "Enter")
    tab.click("Playbill", "HAT")
    tab.run("() => document.querySelector('.book label').click()")
    tab.press(*"i ")
    tab.click("After step 5: no break", "Hint")
    yield "a board with a hint"
    tab.click("After step 1: no break", "After step 1: letter break", "Playbill")
    yield "the playbill"
    tab.click("HAT")
    yield "a board with each kind of gap"
    tab.click("Playbill", "SPLASH")
    tab.press(*"sad dash", "Enter", "Enter")
    yield "the curtain call"
    tab.click("Your own word")
    tab.press(*"ra")
    tab.click("Toe", "Toe", "Heel", "Toe")
    yield "Your own word, with dim pads"
    tab.click("Dance-off")
    tab.press(*"tap")
    yield "a lead"
    tab.press("Enter")
    yield "a settled round"
    tab.press("Enter", *"me")
    yield "an answer to Ruby"
    tab.press(*"at", "Enter", "Enter")
    for help_button in ["Suggest", "Hint"] * 2:
        while tab.run("() => document.querySelector('.onward .primary').disabled"):
            tab.click(help_button)
        tab.press("Enter", "Enter")
    tab.wait_for(".finish")
    yield "the finish"
