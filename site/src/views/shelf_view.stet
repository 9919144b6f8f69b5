// The shelf of jars, and what can be done with the one that's on the bench.
import browser
import icons { Icon }
import widgets/dialog
import widgets/toasts
import ../picture/photo { Colors }
import ../rules/grid { columns, patch_count, rows }
import ../rules/jar { Jar }
import ../rules/shelving { max_jars }
import ../rules/specimen { Specimen }
import ../saving/saving
import ../state/bench
import ../state/shelf
import ./new_jar { NewJarDialog }
import ./rename { RenameDialog }

pub view ShelfOfJars() {
  var is_filling = false
  var is_renaming = false

  <section class="shelf panels">
    <h2>
      "Shelf"
      <span class="recipe">
        "Egg: {bench.recipe.egg.label} · Paper: {bench.recipe.paper.label}"
      </span>
    </h2>
    <ul class="jars" aria-label="Jars">
      for specimen in shelf.whole.specimens {
        <li><ShelvedJar specimen={specimen}/></li>
      }
      for _ in shelf.whole.specimens.size..max_jars {
        <li class="vacancy" aria-hidden="true"></li>
      }
    </ul>
    <div class="buttons">
      <button
        class="small"
        on.click={if shelf.whole.is_full() { say_it_is_full() } else { @is_filling = true }}
      >
        <Icon name={icons.plus}/>"New jar"
      </button>
      <button class="small" on.click={if not shelf.copy_jar() { say_it_is_full() }}>
        <Icon name={icons.copy_plus}/>"Copy jar"
      </button>
      <button class="small" on.click={@is_renaming = true}>
        <Icon name={icons.pencil}/>"Rename"
      </button>
      <button
        class="small"
        disabled={shelf.whole.specimens.size == 1}
        on.click={offer_to_tip_out()}
      >
        <Icon name={icons.trash}/>"Tip out"
      </button>
    </div>
  </section>
  if @is_filling { <NewJarDialog on.close={@is_filling = false}/> }
  if @is_renaming { <RenameDialog on.close={@is_renaming = false}/> }
}

view ShelvedJar(specimen: Specimen) {
  var canvas: HTMLCanvasElement? = none

  live is_on_bench = specimen.id == bench.id
  live shown = if @is_on_bench { bench.photo } else { photo.of(specimen.jar) }

  task repaint {
    restart on @canvas is none, @shown

    // A browser that resets its graphics gives the canvas back blank.
    while @canvas is some(canvas) {
      paint(canvas, @shown.colors)
      _ = await canvas.next_contextrestored()
    }
  }

  <button
    id="jar-{specimen.id}"
    class="plain shelved"
    aria-current={@is_on_bench}
    on.click={shelf.bring_to_bench(specimen.id)}
  >
    <span class="glass" aria-hidden="true">
      <canvas width={columns} height={rows} on.mount={@canvas = element}></canvas>
    </span>
    <span class="jar-name">{specimen.name}</span>
    <span class="jar-day">"Day {specimen.jar.day()}"</span>
    if @is_on_bench { <span class="plate">"On bench"</span> }
  </button>
}

// One pixel for each patch.
fn paint(canvas: HTMLCanvasElement, colors: Colors) {
  pen = canvas.get_context("2d") else return
  image = ImageData(columns, rows)
  image.data.update((edit pixels) => {
    for patch in 0..patch_count {
      for channel in 0..3 { pixels[patch * 4 + channel] = colors[patch * 3 + channel] }
      pixels[patch * 4 + 3] = 255
    }
  })

  pen.put_image_data(image, 0, 0)
}

fn say_it_is_full() { toasts.show("The shelf is full. Tip out a jar first.") }

// The question goes if the shelf moves to another tab.
action offer_to_tip_out() {
  skip if running

  await race(() => await ask_and_tip_out(), () => await until not saving.is_ready)
}

fn ask_and_tip_out() {
  id = copy bench.id
  if await dialog.confirm(
    "Tip “{bench.name}” back in the pond?",
    detail: "Its colonies, its foil and its time-lapse will be gone.",
    accept: "Tip it out",
    decline: "Keep it",
    is_destructive: true,
  ) {
    shelf.tip_out(id)
    await next_draw()
    Window.focus("jar-{bench.id}")
  }
}
