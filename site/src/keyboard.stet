// Who gets the keys. Space and Enter act on a routine or a word while its steps have the focus.
import browser

// A key that's held with Alt, Ctrl or Meta belongs to the browser, as Alt+Left does for Back.
pub fn is_shortcut(event: KeyEvent) -> Bool { event.alt or event.ctrl or event.meta }

// The mouse may be let go outside the window, where no element hears it. Or it may never be heard,
// if a menu or another window takes over, or a key may come first.
pub action follow_press() {
  restart if running

  await Window.wait_for(["mouseup", "contextmenu", "blur", "keydown"])
  follow_click()
}

// A click leaves the focus on what was clicked, which Space and Enter would press again. So it goes
// to the steps, unless it's in the top bar, the playbill, the search box or its switch.
pub fn follow_click() {
  if document.active_element?.closest(".bar, .playbill, .book input") is none { focus_steps() }
}

// Unlike Window.focus, this doesn't scroll, so the chart stays under a thumb on a phone.
pub fn focus_steps() {
  document.get_element_by_id("rhythm")?.focus(prevent_scroll: true)
}
