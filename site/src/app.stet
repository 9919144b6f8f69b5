// A Rainbow of Mud: a jar of pond mud to tend, whose microbes paint it in bands.
import widgets/dialog
import widgets/toasts
import widgets/tooltips
import ./rules/shelving { Shelf }
import ./saving/saving
import ./state/commands
import ./state/lapse
import ./state/shelf
import ./views/field_guide { FieldGuide }
import ./views/help { Help }
import ./views/keepsakes { Keepsakes }
import ./views/lamps { LampSwitches }
import ./views/magnifier { Magnifier }
import ./views/project_card { ProjectCard }
import ./views/shelf_view { ShelfOfJars }
import ./views/stage { Stage }
import ./views/sulfur { SulfurLedger }
import ./views/time_bar { TimeBar }
import ./views/toolbox { FoilTools, SnackTools }

// No handler tips out a jar without asking first.
claim before shelf.tip_out(_) { dialog.confirm returned true }
claim never uses Shelf.tip_out except [shelf.tip_out]

// Nothing replaces the shelf, but for reading the saved one.
claim never uses shelf.put_up except [saving.restore]

view Page() {
  <main class="bench dark" on.keydown={commands.press(event)}>
    <header class="title">
      <h1>"A Rainbow of Mud"</h1>
      <p>
        "Pond mud, shredded paper and a little egg. Stand it in the light, and its microbes will paint it."
        " "<button class="link" on.click={commands.show_help(true)}>"How it works"</button>
      </p>
      if saving.is_failing {
        <div class="alert danger" role="alert">
          "This browser isn't saving your shelf, so it won't be here next time."
        </div>
      }
    </header>
    match saving.whereabouts {
      :on_its_way => {}
      :here => <Bench/>
      :in_another_tab => <EmptyBench/>
    }
    if commands.shows_help { <Help/> }
    <dialog.ConfirmDialog/>
    <tooltips.Tooltips/>
    <toasts.ToastList/>
  </main>
}

view EmptyBench() {
  <div class="middle empty-bench">
    <p role="status">"Your shelf has moved to another tab."</p>
    <button class="primary" on.click={saving.ask_for_shelf()}>"Tend it here"</button>
  </div>
}

view Bench() {
  <ShelfOfJars/>
  <div class="middle">
    <Stage/>
    <TimeBar/>
  </div>
  <div class="tools panels" inert={lapse.is_open}>
    <FoilTools/>
    <LampSwitches/>
    <SnackTools/>
    <ProjectCard/>
  </div>
  <div class="notes panels">
    <div class="panels" inert={lapse.is_open}>
      <Magnifier/>
      <FieldGuide/>
      <SulfurLedger/>
    </div>
    <Keepsakes/>
  </div>
}
