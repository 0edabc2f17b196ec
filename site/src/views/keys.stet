// Which keys the canvases may take from the browser.

pub fn keep_from_browser(event: KeyEvent) {
  proved require not event.alt and not event.ctrl and not event.meta

  event.prevent_default()
}
