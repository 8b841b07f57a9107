// The toys to start from, each with a picture of its cam.
import ./design { Toy, example }
import ./paths
import ./replacing
import ./workshop

action start_from(toy: Toy) {
  skip if running

  await replacing.start_from(toy)
}

pub view Examples() {
  <section class="panel" aria-labelledby="examples-title">
    <header>
      <h2 id="examples-title">"Start from a toy"</h2>
      if workshop.design.has_several() { <p class="muted">"for cam {workshop.selected + 1}"</p> }
    </header>
    <div class="toys">
      for toy in Toy.all {
        <button
          class="plain"
          aria-label={toy.title}
          aria-current={toy == workshop.plan.toy}
          on.click={start_from(toy)}
        >
          <Thumbnail toy={toy}/>
          <span><strong>{toy.title}</strong> <small>{toy.habit}</small></span>
        </button>
      }
    </div>
  </section>
}

view Thumbnail(toy: Toy) {
  live sample = example(toy)
  live reach = F64(@sample.cams[0].base) + @sample.cams[0].motion.travel()

  <svg viewBox="{-@reach} {-@reach} {2.0 * @reach} {2.0 * @reach}" aria-hidden="true">
    <path d="{paths.through(@sample.cam(0).outline())} Z"/>
    <circle r={@reach / 10.0}/>
  </svg>
}
