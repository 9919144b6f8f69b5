// Choosing what a new jar is filled with.
import widgets/dialog
import ../rules/recipe { Egg, Paper, usual_recipe }
import ../state/shelf { MudSource }

table expect_of_egg(egg: Egg) -> Str {
  :no_egg   => "With little sulfur, the black band hardly shows."
  :a_little => "A layer at the bottom grows all six bands."
  :plenty   => "Twice as much grows a deep black band, and crowds out pictures."
}

table expect_of_paper(paper: Paper) -> Str {
  :no_paper   => "The jar is hungry from the first day."
  :some_paper => "It feeds the jar for about six months."
  :plenty     => "Twice as much lasts about two months longer."
}

table expect_of_mud(mud: MudSource) -> Str {
  :fresh => "A new scoop has its own hills and spores."
  :same  => "The mud and spores that the bench jar began with make a fair test."
}

pub view NewJarDialog(on.close) {
  var chosen = usual_recipe
  var source = MudSource.fresh

  fn fill() {
    shelf.fill_jar(@chosen, @source)
    on.close()
  }

  <dialog.Dialog aria-label="A new jar" class="new-jar" on.close={on.close()}>
    <form on.submit={fill()}>
      <h2>"A new jar"</h2>
      <fieldset>
        <legend>"Egg"</legend>
        for egg in Egg.all {
          <Choice
            name="egg"
            autofocus={egg == usual_recipe.egg}
            label={egg.label}
            outcome={expect_of_egg(egg)}
            is_chosen={egg == @chosen.egg}
            on.choose={@chosen.egg = egg}
          />
        }
      </fieldset>
      <fieldset>
        <legend>"Paper"</legend>
        for paper in Paper.all {
          <Choice
            name="paper"
            label={paper.label}
            outcome={expect_of_paper(paper)}
            is_chosen={paper == @chosen.paper}
            on.choose={@chosen.paper = paper}
          />
        }
      </fieldset>
      <fieldset>
        <legend>"Mud"</legend>
        for mud in MudSource.all {
          <Choice
            name="mud"
            label={mud.label}
            outcome={expect_of_mud(mud)}
            is_chosen={mud == @source}
            on.choose={@source = mud}
          />
        }
      </fieldset>
      <footer>
        <button type="button" on.click={on.close()}>"Cancel"</button>
        <button class="primary">"Fill a new jar"</button>
      </footer>
    </form>
  </dialog.Dialog>
}

view Choice(label: Str, outcome: Str, is_chosen: Bool, on.choose, ...input) {
  <label>
    <input
      type="radio"
      aria-label={label}
      aria-description={outcome}
      checked={is_chosen}
      on.change={on.choose()}
      ...
    />
    <span>{label}</span>
    <small>{outcome}</small>
  </label>
}
