// The picture to grow, advice on how, and how it's going.
import widgets/tabs
import ../picture/tracing
import ../rules/design { Project, rainbow_share }
import ../rules/grid { columns }
import ../rules/letters { Letter }
import ../rules/species { Species }
import ../state/bench
import ../state/project
import ../state/shelf
import ./warnings { Warnings }

table advice(chosen: Project) -> Text {
  :rainbow   => "Get all six microbes to {rainbow_share}% of the jar at once. Cream is the shy one: try oxygen tablets. If green hides black, wrap the bottom."
  :landscape => "Wrap the mountains. Turn the third lamp amber and the fourth red. Bury an oxygen tablet for the sun."
  :initial   => "Wrap everything round the letter, turn the lamps amber, and wait a week or two."
}

pub view ProjectCard() {
  <section>
    <h2>"Something to grow"</h2>
    <tabs.Tabs
      id="projects"
      aria-label="Project"
      items={Project.all}
      selected={bench.project}
      on.select={shelf.choose_project(value)}
    >
      view label(choice) { {choice.label} }
    </tabs.Tabs>
    <tabs.Panel id="projects" class="project">
      <div class="brief">
        <Thumbnail/>
        <p class="hint">{advice(bench.project)}</p>
      </div>
      if project.picture is not none { <StencilControls/> }
      <div><Warnings/><Progress/></div>
    </tabs.Panel>
  </section>
}

view Thumbnail() {
  <svg viewBox="0 26 {columns} 48" role="img" aria-label="The picture to grow">
    for kind in Species.all {
      if project.picture is some(wanted) {
        <path class="microbe-{kind.name}" d={tracing.area(wanted, kind)}/>
      } else {
        <path class="microbe-{kind.name}" d="M0 {26 + 8 * Int(kind)}h{columns}v8H0z"/>
      }
    }
  </svg>
}

view StencilControls() {
  <div class="stencil">
    if bench.project == :initial {
      <select aria-label="Letter" value={bench.letter} on.change={shelf.choose_letter(value)}>
        for letter in Letter.all {
          <option value={letter.name}>{letter.name.upper_ascii()}</option>
        }
      </select>
    }
    <button class="small" on.click={project.wrap_stencil()}>"Wrap it for me"</button>
    <label>
      <input
        type="checkbox"
        role="switch"
        checked={project.shows_outline}
        on.change={project.toggle_outline()}
      />
      "Outline"
    </label>
  </div>
}

view Progress() {
  <div class="progress" class.grown={project.verdict == :grown}>
    <progress aria-label="Progress" max="100" value={project.progress}></progress>
    <span class="score">"{project.progress}%"</span>
    <span class="verdict" role="status">
      match project.verdict {
        :short => "Aim for {project.target}%."
        :grown => "Grown! Watch the time-lapse."
        :more_like(letter) => "It looks more like {letter.name.upper_ascii()}."
      }
    </span>
  </div>
}
