// The button that offers a template, and the dialog that prints or downloads it.
import browser
import icons { Icon }
import widgets/dialog
import ./kit { Kit, kit_for }
import ./paper
import ./sheet { Sheets }
import ./wording
import ./workshop

var is_open = false

// This is only worked out while the dialog is open.
live kit = kit_for(workshop.design)

// The design can change under the dialog, from another tab.
task close_when_refused {
  run while @is_open and workshop.offer is :refused(_)

  @is_open = false
}

fn open_dialog() {
  workshop.finish_typing()
  @is_open = true
}

pub view TemplateButton() {
  <button class="primary" disabled={workshop.offer is :refused(_)} on.click={open_dialog()}>
    <Icon name={icons.scissors}/>"Cutting template"
  </button>
}

pub view TemplateDialog() {
  if @is_open and @kit is some(kit) {
    <dialog.Dialog class="cutting" aria-labelledby="cutting-title" on.close={@is_open = false}>
      <div class="layout">
        <Sheets template={kit.templates[0]}/>
        <Instructions kit={kit}/>
      </div>
    </dialog.Dialog>
  }
}

pub fn download(kit: Kit) {
  bases = kit.design.cams.map(plan => "{plan.base}").join("-")
  name = "{if kit.design.has_several() { "cams" } else { "cam" }}-{bases}mm.svg"
  Files.download(File([paper.cutting_file(kit)], name, type: "image/svg+xml"))
}

view Instructions(kit: Kit) {
  live rig = workshop.cam.rig
  live blank = paper.blank_for(kit.templates[0])
  live sheets = paper.sheets_for(kit.templates[0])
  live is_one_sheet =
    @sheets.across.length == paper.frame_width and @sheets.down.length == paper.frame_height

  <div class="instructions">
    <h2 id="cutting-title">"Cut your cam"</h2>
    for finding in workshop.failures { <p class="alert warning">"{wording.warning(finding)}."</p> }
    <ol>
      <li>"Print at 100%, and check the 100 mm line with a ruler."</li>
      if not @is_one_sheet {
        <li>"Trim the sheets to their frames, and tape them edge to edge so the spokes meet."</li>
      }
      <li>
        "Glue it to plywood of at least "
        <strong>"{@blank.across.length} × {@blank.down.length} mm"</strong> "."
      </li>
      <li>
        "Drill the {@rig.axle} mm hole first. Saw just outside the line, and sand down to it."
      </li>
      <li>
        "Fit a {@rig.roller} mm roller straight above the axle. Another size needs another outline."
      </li>
    </ol>
    <div class="row">
      <button class="primary" autofocus on.click={Window.print()}>
        <Icon name={icons.printer}/>"Print"
      </button>
      <button on.click={download(kit)}><Icon name={icons.download}/>"Download SVG"</button>
      <button class="ghost" on.click={@is_open = false}>"Close"</button>
    </div>
    <small class="muted">
      "The SVG is for a laser cutter or a router. It doesn't allow for the width of the cut."
    </small>
  </div>
}
