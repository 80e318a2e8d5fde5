// Who gets the keys. A screen that's played by keys has one key target, which is its steps, or at a
// dance-off's finish its result. Space and Enter play the game while that has the focus.
import browser

// The screen's key target has this id.
pub const target_id = "key-target"

// A key that's held with Alt, Ctrl or Meta belongs to the browser, as Alt+Left does for Back.
pub fn is_shortcut(event: KeyEvent) -> Bool { event.alt or event.ctrl or event.meta }

// Space and Enter on the steps don't scroll the page, and are left to a gap that has the focus.
// Only a fresh press of Enter counts, or holding it down would play one move after another.
pub fn press_on_steps(event: KeyEvent, on_space: fn(), on_enter: fn()) {
  if is_shortcut(event) or not event.target_is_self { return }
  match event.key {
    " " => on_space()
    "Enter" => if not event.repeat { on_enter() }
    else => return
  }

  event.prevent_default()
}

// This scrolls the target into view, once the page shows its new state.
pub fn focus_target() { Window.focus(target_id) }

// This doesn't scroll, so the chart stays under a thumb on a phone.
pub fn focus_target_in_place() {
  document.get_element_by_id(target_id)?.focus(prevent_scroll: true)
}

// The mouse may be let go outside the window, where no element hears it. Or it may never be heard,
// if a menu or another window takes over, or a key may come first.
pub action follow_press() {
  restart if running

  await Window.wait_for(["mouseup", "contextmenu", "blur", "keydown"])
  follow_click()
}

// A click leaves the focus on what was clicked, which Space and Enter would press again. So it goes
// to the target, unless it's in the top bar, the playbill, the search box or its switch.
pub fn follow_click() {
  if document.active_element?.closest(".bar, .playbill, .book input") is none {
    focus_target_in_place()
  }
}
