// A map of the remembered strip, which shows where the view is, and can be dragged on to move it.
import shading { saturate, vec2 }
import ./sight { Sight }
import ./units
import ./viewpoint

pub view Locator(seen: Sight) {
  var is_held = false
  live first = seen.to_map(seen.lens.extent().0).map(saturate) * 100
  live last = seen.to_map(seen.lens.extent().1).map(saturate) * 100
  live behind = units.microns(F64(seen.tip) - seen.column(seen.lens.middle()))

  fn follow(event: PointerEvent) {
    if @is_held {
      viewpoint.go_to(vec2(F32(event.x / event.width), F32(event.y / event.height)))
    }
  }

  <div
    class="map"
    role="img"
    aria-label="Where the view is on the strip"
    on.pointerdown={
      @is_held = event.button == 0
      follow(event)
    }
    on.pointermove={follow(event)}
    on.pointerup={@is_held = false}
    on.pointercancel={@is_held = false}
  >
    <div
      style.left="{@first.x}%"
      style.top="{@first.y}%"
      style.width="{@last.x - @first.x}%"
      style.height="{@last.y - @first.y}%"
    ></div>
  </div>
  <p class="whereabouts">
    <span>"Oldest"</span>
    <span>"{@behind.to_fixed(1)} µm behind the front"</span>
    <span>"Front"</span>
  </p>
}
