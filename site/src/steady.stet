// Keeps a tick under her pointer while the page changes height round it, so that a second click
// can't land on another. The browser would keep whatever is at the top of the window still instead.
import browser

pub view Steady(children: view()) {
  // The tick and where it was, from before a change's handlers run until after.
  var held: (Element, F64)? = none

  // These make up for what can't be scrolled, at either end of the page, until the next tick.
  var room_above = 0.0
  var least_page_height = 0.0

  action put_back(tick: Element, top: F64) {
    overlap if running

    (@room_above, @least_page_height) = (0.0, 0.0)
    await next_draw()
    if not tick.is_connected { return }

    wanted_scroll = window.scroll_y + top_of(tick) - top
    wanted_foot = wanted_scroll + window.inner_height
    if wanted_scroll < 0.0 { @room_above = -wanted_scroll }
    if wanted_foot > F64(document.document_element.scroll_height) {
      @least_page_height = wanted_foot
    }

    await next_draw()
    window.scroll_by(0.0, top_of(tick) - top)
  }

  fn watch_changes() {
    window.on_change(event => @held = tick_of(event).map(it => (it, top_of(it))), capture: true)
    window.on_change(_ => if @held.take() is some((tick, top)) { put_back(tick, top) })
  }

  <div
    class="steady"
    style.--room-above="{@room_above}px"
    style.--least-page-height="{@least_page_height}px"
    on.mount={watch_changes()}
  >
    children()
  </div>
}

// A press on a tick first enters whatever she was typing, which may move it before the click.
fn tick_of(change: Event) -> Element? {
  if change.target?.as<Element>() is some(it) and it.matches(".steady [type=checkbox]") {
    return it
  }

  document.query_selector(".steady label:hover [type=checkbox]")?.as<Element>()
}

fn top_of(element: Element) -> F64 { element.get_bounding_client_rect().top }
