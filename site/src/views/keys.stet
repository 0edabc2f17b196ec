// Which keys the canvases may take from the browser.

pub fn is_for_browser(event: KeyEvent) -> Bool { event.alt or event.ctrl or event.meta }

pub fn keep_from_browser(event: KeyEvent) {
  proved require not event.alt and not event.ctrl and not event.meta

  event.prevent_default()
}
