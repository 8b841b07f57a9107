// Where the motion is drawn and changed.
import ./plot { Plot }

pub view Editor() {
  <section class="panel" aria-labelledby="motion-title">
    <header>
      <h2 id="motion-title">"Rise and fall"</h2>
      <p class="muted">"The rod's height in mm, through one turn of the crank"</p>
    </header>
    <div class="plot"><Plot/></div>
  </section>
}
