// The button that offers a template, and the dialog that prints or downloads it.
import browser
import icons { Icon }
import widgets/dialog
import ./blank { Area, blank_for }
import ./checks { failures }
import ./cutter
import ./entry { Entry }
import ./fields { Field }
import ./kerf
import ./kit { Kit, kit_for }
import ./paper
import ./results
import ./sheet { Sheets }
import ./svg_file
import ./template { Template }
import ./typing
import ./wording
import ./workshop

var is_open = false

// This is only worked out while the dialog is open.
live kit = kit_for(workshop.design)

// The design can change under the dialog, from another tab.
task close_when_refused {
  run while @is_open and results.obstacle is not none

  close_dialog()
}

fn open_dialog() {
  typing.finish_for_design()
  @is_open = true
}

fn close_dialog() {
  _ = typing.finish()
  @is_open = false
}

pub view TemplateButton() {
  <button class="primary" disabled={results.obstacle is not none} on.click={open_dialog()}>
    <Icon name={icons.scissors}/>"Cutting template"
  </button>
}

pub view TemplateDialog() {
  if @is_open and @kit is some(kit) {
    <dialog.Dialog class="cutting" aria-labelledby="cutting-title" on.close={close_dialog()}>
      <div class="layout">
        <Sheets kit={kit}/>
        <Instructions kit={kit}/>
      </div>
    </dialog.Dialog>
  }
}

pub fn download(kit: Kit) {
  claim before Files.download { last typing.finish returned true }

  if not typing.finish() { return }
  bases = kit.design.cams.map(plan => "{plan.base}").join("-")
  name = "{if kit.design.has_several() { "cams" } else { "cam" }}-{bases}mm.svg"
  Files.download(File([svg_file.cutting_file(kit, cutter.width)], name, type: "image/svg+xml"))
}

view Instructions(kit: Kit) {
  live design = kit.design
  live needs_tape = kit.templates.any(template => {
    Area { across, down } = paper.sheets_for(template)
    across.length > paper.frame_width or down.length > paper.frame_height
  })

  <div class="instructions">
    <h2 id="cutting-title">
      if @design.has_several() { "Cut your cams" } else { "Cut your cam" }
    </h2>
    for index, study in results.studies key index {
      whose = wording.whose(@design, index)
      for finding in failures(study.findings) {
        <p class="alert warning">"{whose}{wording.warning(finding)}."</p>
      }
    }
    <ol>
      <li>"Print at 100%, and check the 100 mm line with a ruler."</li>
      if @needs_tape {
        <li>"Trim the sheets to their frames, and tape them edge to edge so the spokes meet."</li>
      }
      if @design.has_several() { <StepsForSeveral kit={kit}/> } else { <StepsForOne kit={kit}/> }
    </ol>
    <div class="row">
      <button class="primary" autofocus on.click={Window.print()}>
        <Icon name={icons.printer}/>"Print"
      </button>
      <button class="ghost" on.click={close_dialog()}>"Close"</button>
    </div>
    <ForMachine kit={kit}/>
  </div>
}

view ForMachine(kit: Kit) {
  live allowance = if cutter.width == 0.0 {
    "It doesn't allow for the width of the cut."
  } else {
    wording.allowance(kit.design.common.axle, cutter.width).join(" ")
  }

  <div class="row machine">
    <button on.click={download(kit)}><Icon name={icons.download}/>"Download SVG"</button>
    <label>
      {Field.cut_width.label()}
      <Entry field={:cut_width} shown={kerf.written(cutter.width)}/>
    </label>
  </div>
  <small class="muted">"The SVG is for a laser cutter or a router. {@allowance}"</small>
  for index, study in results.studies key index {
    if study.is_too_tight_for(cutter.width) {
      <p class="alert warning">
        {wording.whose(kit.design, index)}
        "A cut this wide leaves some wood in the tightest hollow. File it down to the printed line."
      </p>
    }
  }
}

view StepsForOne(kit: Kit) {
  live roller = kit.design.cams[0].roller

  <li>"Glue it to plywood of at least " <Plywood template={kit.templates[0]}/> "."</li>
  <Drilling axle={kit.design.common.axle}/>
  <li>"Fit a {@roller} mm roller straight above the axle. Another size needs another outline."</li>
}

view StepsForSeveral(kit: Kit) {
  <li>
    "Glue each template to plywood of at least:"
    <ul>
      for index, template in kit.templates key index {
        <li>"Cam {index + 1}: " <Plywood template={template}/></li>
      }
    </ul>
  </li>
  <Drilling axle={kit.design.common.axle}/>
  <li>{wording.gluing}</li>
  <li>
    "Fit each roller straight above the axle. Another size needs another outline."
    <ul>
      for index, plan in kit.design.cams key index {
        <li>"Cam {index + 1}: " <strong>"{plan.roller} mm roller"</strong></li>
      }
    </ul>
  </li>
}

view Plywood(template: Template) {
  live blank = blank_for(template.corners)

  <strong>"{@blank.across.length} × {@blank.down.length} mm"</strong>
}

view Drilling(axle: Int) {
  <li>"Drill the {axle} mm hole first. Saw just outside the line, and sand down to it."</li>
}
