import ./editor { Editor }
import ./stage { Stage }

view Page() {
  <main class="workbench">
    <header>
      <hgroup>
        <h1>"Wooden Cam Shaper"</h1>
        <p>"Draw how your toy should move, and cut the wheel that does it."</p>
      </hgroup>
    </header>
    <div class="toy-side"><Stage/></div>
    <div class="work-side"><Editor/></div>
  </main>
}
