// Where in the sky a pointer is.
import browser
import ./animation
import ./rules/hem { Spot }

pub fn spot_of(event: PointerEvent) -> Spot {
  animation.lens.spot_at(event.x / event.width, event.y / event.height)
}

// Each place that the pointer has moved to since the last such event, which comes once a frame.
pub fn path_of(event: PointerEvent) -> List<Spot> {
  moves = gathered_moves(event) else []
  if moves.is_empty() { return [spot_of(event)] }
  moves.map(move => {
    (dx, dy) = (move.client_x - event.client_x, move.client_y - event.client_y)
    spot_of(PointerEvent { ..event, x: event.x + dx, y: event.y + dy })
  })
}

// An old browser doesn't offer these, and nor does any on a page that's served without HTTPS.
fn gathered_moves(event: PointerEvent) -> List<browser.PointerEvent>? {
  whole = try browser.event_of(event.handle)?.as<browser.PointerEvent>()
  if whole.supports("getCoalescedEvents") { whole.get_coalesced_events() } else { none }
}
