// The cam's size, and the parts that it works with.
import ./cam { largest_base, smallest_base }
import ./workshop

pub view Parts() {
  live rig = workshop.design.rig

  <section class="panel" aria-labelledby="parts-title">
    <header><h2 id="parts-title">"Size and parts"</h2></header>
    <Setting
      label="Base radius"
      hint="Axle to the lowest edge"
      unit="mm"
      least={smallest_base}
      most={largest_base}
      number={workshop.design.base}
      on.slide={workshop.try_out(it => it.base = value)}
    />
    <Setting
      label="Roller diameter"
      hint="It rides on the cam"
      unit="mm"
      least={4}
      most={40}
      number={@rig.roller}
      on.slide={workshop.try_out(it => it.rig.roller = value)}
    />
    <Setting
      label="Axle diameter"
      hint="The hole to drill"
      unit="mm"
      least={3}
      most={12}
      number={@rig.axle}
      on.slide={workshop.try_out(it => it.rig.axle = value)}
    />
    <Setting
      label="Slope limit"
      hint="30° is usual"
      unit="°"
      least={15}
      most={45}
      number={@rig.slope_limit}
      on.slide={workshop.try_out(it => it.rig.slope_limit = value)}
    />
    <label class="one-way">
      <input
        type="checkbox"
        role="switch"
        aria-label="Only cranked forward"
        checked={@rig.is_one_way}
        on.change={workshop.change(it => it.rig.is_one_way = checked)}
      />
      <span>"Only cranked forward" <small>", so a fall may be steep"</small></span>
    </label>
  </section>
}

// A slider and a field for one number. What `on.slide` tries out is kept when the slider is let go.
view Setting(label: Str, hint: Str, unit: Str, least: Int, most: Int, number: Int, on.slide: Int) {
  <div class="setting">
    <span>{label} <small>{hint}</small></span>
    <input
      type="range"
      aria-label="{label} slider"
      min={least}
      max={most}
      value={number}
      on.input={on.slide(value.clamp(least, most))}
      on.change={workshop.keep_draft()}
    />
    <span class="input">
      <input
        aria-label={label}
        inputmode="numeric"
        value={number}
        on.change={
          on.slide(value.clamp(least, most))
          workshop.keep_draft()
        }
      />
      <span>{unit}</span>
    </span>
  </div>
}
