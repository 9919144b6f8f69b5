// The jar itself.
import browser
import ../picture/glass
import ../picture/grain
import ../picture/painter { Painter }
import ../picture/tracing
import ../rules/grid { Spot }
import ../rules/light { Foil }
import ../state/commands
import ../state/hands
import ../state/lapse
import ../state/presses
import ../state/project
import ../state/shelf
import ./lamps { LampStand }
import ./sulfur { DepthGauge }

pub view Stage() {
  <div class="stage">
    <LampStand/>
    <div class="jar">
      <JarCanvas key={shelf.current.seed}/>
      if not lapse.is_open { <Overlay/> }
    </div>
    <DepthGauge is_idle={lapse.is_open}/>
  </div>
}

view JarCanvas() {
  var artist: Painter? = none
  var laid_foil: Foil? = none
  var wipes = 0
  var sharpness = if window.device_pixel_ratio > 1.0 { 2 } else { 1 }

  live foil = shelf.current.lighting.foil
  live foil_opacity = if lapse.is_open { 0.0 } else if hands.is_peeking { 0.1 } else { 1.0 }

  task repaint {
    restart on @artist is none, @wipes, shelf.current_id, lapse.shown, @foil, @foil_opacity

    if @artist is not some(artist) { return }
    if @laid_foil != @foil {
      artist.lay_foil(@foil)
      @laid_foil = @foil
    }

    artist.paint(lapse.shown, if lapse.is_open { [] } else { shelf.current.bubbles }, @foil_opacity)
  }

  task notice_wipes {
    restart on @artist is none

    while @artist is some(artist) {
      await artist.wait_until_wiped()
      @laid_foil = none
      @wipes += 1
    }
  }

  // A browser may never report a mouse's release, so a move without its button ends the gesture.
  // This hears a move anywhere on the page, and before the canvas does.
  task notice_lost_release {
    document.on_pointermove(
      move => if move.pointer_type == "mouse" and move.buttons & 1 == 0 {
        hands.cancel(move.pointer_id)
      },
      capture: true,
    )
  }

  <canvas
    id={presses.jar_id}
    width={glass.width * @sharpness}
    height={glass.height * @sharpness}
    class.brushing={hands.tool is :wrap | :peel and not lapse.is_open}
    role="application"
    tabindex="0"
    aria-label="The jar"
    on.mount={@artist = Painter.for_jar(element, shelf.current)}
    on.pointerdown={
      if event.button == 0 and presses.accept(event) { hands.press(event.id, spot_of(event)) }
    }
    on.pointermove={hands.move_to(event.id, spot_of(event))}
    on.pointerup={hands.release(event.id)}
    on.pointercancel={hands.cancel(event.id)}
    on.keydown={commands.press_on_jar(event)}
    on.keyup={if not event.shift { hands.lift_keyboard_brush() }}
    on.blur={hands.lift_keyboard_brush()}
  ></canvas>
}

fn spot_of(event: PointerEvent) -> Spot {
  scale = F64(glass.width) / event.width
  Spot {
    column: in_patches(event.x * scale - F64(glass.face_left)),
    row: in_patches(event.y * scale - F64(glass.face_top)),
  }
}

fn in_patches(pixels: F64) -> Int {
  (pixels / F64(grain.patch_pixels)).floor().to_int_clamped(-1_000_000, 1_000_000)
}

// Marks that lie over the jar, and aren't part of its picture.
view Overlay() {
  // A brush can overhang the edge. The other tools go to the nearest patch.
  live center = if hands.tool is :wrap | :peel { hands.spot } else { hands.aim.spot() }

  <svg
    viewBox="{-glass.face_left} {-glass.face_top} {glass.width} {glass.height}"
    aria-hidden="true"
  >
    <g transform="scale({grain.patch_pixels})">
      if project.shows_outline and project.goal is some(wanted) {
        <path class="outline" d={tracing.outline(wanted)}/>
      }
      <circle
        class="reach"
        class.pinned={hands.tool == :look}
        cx={F64(@center.column) + 0.5}
        cy={F64(@center.row) + 0.5}
        r={reach()}
      />
    </g>
  </svg>
}

// How far the tool in hand reaches, in patches.
fn reach() -> F64 {
  match hands.tool {
    :look => 1.0
    :wrap | :peel => hands.brush.radius
    :bury(_) | :tweezers => 2.5
  }
}
