// The printed pages of a template. They're drawn in millimeters, and print at their true size.
import ./kit { Kit }
import ./marks
import ./paper { frame_height, frame_width }
import ./paths
import ./wording { Caption }

const page_width = frame_width + 2
const page_height = 242
const frame_top = 24
const frame_bottom = frame_top + frame_height

pub view Sheets(kit: Kit) {
  <div class="ream">
    for index in 0..kit.templates.size { <SheetsOfCam kit={kit} index={index}/> }
  </div>
}

view SheetsOfCam(kit: Kit, index: Size) {
  live caption = wording.caption(kit.design, index)
  live area = paper.sheets_for(kit.templates[index])
  live columns = @area.across.length / frame_width
  live rows = @area.down.length / frame_height

  <div class="sheets" style.--columns={@columns}>
    for row in 0..@rows {
      for column in 0..@columns {
        <Sheet
          kit={kit}
          index={index}
          caption={@caption}
          left={@area.across.start + column * frame_width}
          top={@area.down.start + row * frame_height}
          place={if @rows * @columns == 1 { "" } else { "Row {row + 1}, column {column + 1}" }}
        />
      }
    }
  </div>
}

view Sheet(kit: Kit, index: Size, caption: Caption, left: Int, top: Int, place: Str) {
  <svg
    class="sheet"
    width="{page_width}mm"
    height="{page_height}mm"
    viewBox="-1 0 {page_width} {page_height}"
    role="img"
    aria-label="{caption.title} {place}"
  >
    <Heading caption={caption} place={place}/>
    <svg
      class="window"
      y={frame_top}
      width={frame_width}
      height={frame_height}
      viewBox="{left} {top} {frame_width} {frame_height}"
    >
      <Drawing kit={kit} index={index}/>
    </svg>
    <rect class="guide" y={frame_top} width={frame_width} height={frame_height}/>
    <Ruler turning={caption.turning}/>
  </svg>
}

view Heading(caption: Caption, place: Str) {
  <text class="title" y="6">{caption.title}</text>
  <text class="place" x={frame_width} y="6" text-anchor="end">{place}</text>
  <text class="details" y="12">{caption.sizes}</text>
  for i, warning in caption.warnings key i {
    <text class="caution" y={17.0 + 4.5 * F64(i)}>{warning}</text>
  }
}

view Drawing(kit: Kit, index: Size) {
  live hole = kit.design.common.axle_radius()
  live base = F64(kit.design.cams[index].base)
  live arrow = (@base + @hole) / 2.0

  // The spokes run on from sheet to sheet, which helps in lining them up.
  for degrees in 0..360 by 30 {
    <path class="guide" transform="rotate({degrees})" d="M 0 0 V -300"/>
  }
  <circle class="guide base" stroke-dasharray="1 1.5" r={@base}/>
  <path class="cut edge" d={paths.path_of(kit.templates[index].corners)}/>
  <circle class="cut hole" r={@hole}/>
  <path class="line" d="M -1.5 0 H 1.5 M 0 -1.5 V 1.5"/>
  <path class="engraved zero" d={marks.zero_mark(@hole)}/>
  if kit.design.has_several() {
    <path class="engraved digit" d={marks.number(index, @hole)}/>
  }
  <path class="line arrow" d="M 0 {-@arrow} A {@arrow} {@arrow} 0 0 1 {@arrow} 0"/>
  <path class="arrowhead" d="M {@arrow} 1.5 l -1 -2.2 h 2 Z"/>
}

view Ruler(turning: Str) {
  <g transform="translate(0 {frame_bottom + 10})">
    <path class="line gauge" d="M 0 0 H 100"/>
    for at in 0..=100 by 10 {
      <path class="line" d="M {at} 0 v {if at % 50 == 0 { -4 } else { -2 }}"/>
    }
    <text y="5.5">"This line has to measure 100 mm. If it doesn't, print again at 100%."</text>
    <text class="turning" y="10.5">{turning}</text>
    <text class="marking" y="15.5">"The short, heavy line above the hole is the 0° mark."</text>
  </g>
}
