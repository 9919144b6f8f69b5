// Giving the bench jar another name.
import browser
import widgets/dialog
import ../rules/specimen { BadName, longest_name }
import ../state/bench
import ../state/shelf

table reason(problem: BadName) -> Text {
  :blank    => "A name needs at least one character that isn't a space."
  :too_long => "A name can have at most {longest_name} characters."
}

pub view RenameDialog(on.close) {
  var typed = Text(bench.name)
  var problem: BadName? = none

  fn rename() {
    name = specimen.name_from(@typed) catch refusal {
      @problem = refusal
      return
    }

    shelf.rename(name)
    on.close()
  }

  <dialog.Dialog aria-label="Rename this jar" on.close={on.close()}>
    <form on.submit={rename()}>
      <h2>"Rename this jar"</h2>
      <label>
        "Name"
        <input
          autofocus
          autocomplete="off"
          value={edit @typed}
          aria-invalid={@problem is not none}
          on.input={@problem = none}
          on.mount={element.select()}
        />
      </label>
      if @problem is some(problem) { <p class="danger" role="alert">{reason(problem)}</p> }
      <footer>
        <button type="button" on.click={on.close()}>"Cancel"</button>
        <button class="primary">"Save name"</button>
      </footer>
    </form>
  </dialog.Dialog>
}
