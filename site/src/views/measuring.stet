// How the views measure things on the screen, in pixels.
import browser
import ../paint/pen { Extent, Point, at }

// A canvas that calls `watch` as it's mounted keeps `extent` up to date.
pub helper canvas_size() {
  pub var extent = Extent {}

  pub fn watch(canvas: HTMLCanvasElement) {
    ResizeObserver(_ => @extent = Extent.of_canvas(canvas)).observe(canvas)
  }
}

// A pointer that keeps still stays at the same point of the window, even if the page scrolls. This
// takes the browser's own event, which a view's handler gets from `browser.event_of`.
pub fn in_window(event: Event?) -> Point {
  pointer = event?.as<MouseEvent>() else panic("a pointer's event is being handled")
  at(pointer.client_x, pointer.client_y)
}
