// The jar itself.
import browser
import ../picture/glass
import ../picture/grain
import ../picture/tracing
import ../rules/grid { Spot }
import ../state/bench
import ../state/hands
import ../state/lapse
import ../state/presses
import ../state/project
import ./lamps { LampStand }
import ./painting { jar_painting }
import ./sulfur { DepthGauge }

pub view Stage() {
  <div class="stage">
    <LampStand/>
    <div class="jar">
      <JarCanvas key={bench.jar.seed}/>
      if not lapse.is_open { <Overlay/> }
    </div>
    <DepthGauge is_idle={lapse.is_open}/>
  </div>
}

view JarCanvas() {
  var sharpness = if window.device_pixel_ratio > 1.0 { 2 } else { 1 }

  live picture = jar_painting()

  <canvas
    id={presses.jar_id}
    width={glass.width * @sharpness}
    height={glass.height * @sharpness}
    class.brushing={hands.tool.is_brush() and not lapse.is_open}
    role="application"
    tabindex="0"
    aria-label="The jar"
    on.mount={@picture.start_on(element)}
    on.pointerdown={presses.pointer_down(event, spot_of(event))}
    on.pointermove={hands.move_to(event.id, spot_of(event))}
    on.pointerup={hands.release(event.id)}
    on.pointercancel={hands.cancel(event.id)}
    on.keydown={presses.key_down(event)}
    on.keyup={presses.key_up(event)}
    on.blur={hands.lift_keyboard_brush()}
  ></canvas>
}

fn spot_of(event: PointerEvent) -> Spot {
  scale = F64(glass.width) / event.width
  Spot {
    column: in_patches(event.x * scale - F64(glass.face_left)),
    row: in_patches(event.y * scale - F64(glass.face_top)),
  }
}

fn in_patches(pixels: F64) -> Int {
  (pixels / F64(grain.patch_pixels)).floor().to_int_clamped(-1_000_000, 1_000_000)
}

// Marks that lie over the jar, and aren't part of its picture.
view Overlay() {
  // A brush can overhang the edge. The other tools go to the nearest patch.
  live center = if hands.tool.is_brush() { hands.spot } else { hands.aim.spot() }

  <svg
    viewBox="{-glass.face_left} {-glass.face_top} {glass.width} {glass.height}"
    aria-hidden="true"
  >
    <g transform="scale({grain.patch_pixels})">
      if project.shows_outline and project.picture is some(wanted) {
        <path class="outline" d={tracing.outline(wanted)}/>
      }
      <circle
        class="reach"
        class.pinned={hands.tool == :look}
        cx={F64(@center.column) + 0.5}
        cy={F64(@center.row) + 0.5}
        r={hands.reach}
      />
    </g>
  </svg>
}
