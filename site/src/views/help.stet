// How the jar works.
import widgets/dialog
import widgets/shortcuts
import ../state/commands

pub view Help() {
  <dialog.Dialog aria-label="How it works" class="help" on.close={commands.show_help(false)}>
    <h2 tabindex="-1" autofocus>"How it works"</h2>
    <p>
      "This is a Winogradsky column, sped up and simplified. Oxygen seeps down from the air. In the dark "
      "below, black microbes eat the paper and breathe out sulfide, which seeps up. Everything else "
      "lives on what someone else has left, at the depth that suits it."
    </p>
    <ul>
      <li>
        <strong>"You can't paint the mud. "</strong>
        "A colony grows only where the light and the chemistry support it, and spreads only to the patch next door, unless a bubble carries it."
      </li>
      <li>
        <strong>"Foil makes darkness. "</strong>
        "Teal, purple and green die back behind it. Deep down, that leaves black."
      </li>
      <li>
        <strong>"Nothing is lost for good. "</strong>
        "Crumbs of the old pond bed shelter spores of all six."
      </li>
      <li>
        <strong>"If something won't grow, "</strong>
        "point at the place. The list of microbes says what each one is missing there."
      </li>
      <li>
        <strong>"Only the jar on the bench ages. "</strong>
        "Copy it to keep a picture, or fill another with the same mud to compare two recipes."
      </li>
    </ul>
    <h3>"Keys"</h3>
    <p>
      "With the focus on the jar, the arrow keys move the magnifier and Enter uses the tool. Hold Shift "
      "to wrap or peel as you move."
    </p>
    <shortcuts.Sheet commands={commands.available}/>
    <button class="primary" on.click={commands.show_help(false)}>"Close"</button>
  </dialog.Dialog>
}
