// Saving pictures of the jar.
import icons { Icon }
import widgets/toasts
import ../picture/photo { Photo }
import ../picture/prints
import ../state/bench
import ../state/hands
import ../state/lapse
import ../state/shelf

const filmstrip_size = 5

pub view Keepsakes() {
  <section class="keep">
    <h2>"Keep"</h2>
    <div class="buttons">
      <button
        class="small"
        on.click={await download([copy lapse.shown], "mud-day-{lapse.shown.day()}.png")}
      >
        <Icon name={icons.camera}/>"Save picture"
      </button>
      <button class="small" on.click={await download_filmstrip()}>
        <Icon name={icons.images}/>"Save filmstrip"
      </button>
    </div>
  </section>
}

fn download_filmstrip() {
  shelf.take_photo()
  await download(bench.album.highlights(filmstrip_size), "mud-filmstrip.png")
}

fn download(photos: List<Photo>, name: Text) {
  if await prints.print(bench.jar, photos, name) is some(file) {
    Files.download(file)
  } else {
    toasts.show("This browser couldn't make the picture.", kind: :error)
  }
}
