// A key that's held with Alt, Ctrl or Meta belongs to the browser, as Alt+Left does for Back.
pub fn is_shortcut(event: KeyEvent) -> Bool { event.alt or event.ctrl or event.meta }
