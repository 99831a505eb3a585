// The frame that pans and zooms the map, and how the map's buttons keep a double click from it.
import extra/zoomable { Zoom, Zoomable }

var zoom = Zoom.new()

// While a button is pressed, this is the zoom that the map should have when it's let go.
var zoom_to_keep: Zoom? = none

// Zoomable has to hear a press on a button, which may start a drag or a pinch. It zooms as the
// second click is let go, so these handlers, which run after its own, undo that before it's drawn.
pub view Frame(children: view(), ...div) {
  <Zoomable
    label="Site map"
    fills
    most={4.0}
    zoom={edit @zoom}
    on.pointermove={if @zoom_to_keep is not none { keep_zoom() }}
    on.pointerup={if @zoom_to_keep.take() is some(kept) { @zoom = kept }}
    on.pointercancel={@zoom_to_keep = none}
    ...
  >
    children()
  </Zoomable>
}

// A button calls this as it's pressed.
pub fn keep_zoom() { @zoom_to_keep = @zoom }
