// A routine that isn't on the playbill is kept in the address, so that it can be sent to a friend.
import browser
import router
import widgets/toasts

import ./draft
import ./morse { Word }

// The address could have been written by hand, so it's held to the same limits as a tapped word.
pub fn linked_word() -> Word? {
  word = try Word.parse(try router.query("word"))
  if word.letters.size <= draft.max_letters { word } else { none }
}

pub fn has_link() -> Bool { router.query("word") is not none }

pub fn link_to(word: Word) { router.replace("/?word={word.text()}") }

pub fn unlink() {
  if has_link() { router.replace("/") }
}

pub action copy_link() {
  skip if running

  if await Clipboard.write(window.location.href) {
    toasts.show("The link is copied. Send it to a friend.", kind: :success)
  } else {
    toasts.show("This browser wouldn’t copy the link, but it’s in the address bar.", kind: :warning)
  }
}
