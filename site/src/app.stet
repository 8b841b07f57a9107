import widgets/toasts
import ./cutting
import ./editor { Editor }
import ./examples { Examples }
import ./parts { Parts }
import ./report { Report }
import ./stage { Stage }
import ./workshop

view Page() {
  <main class="workbench" on.keydown.escape={workshop.drop_draft()}>
    <header>
      <hgroup>
        <h1>"Wooden Cam Shaper"</h1>
        <p>"Draw how your toy should move, and cut the wheel that does it."</p>
      </hgroup>
      <div class="row"><cutting.TemplateButton/></div>
    </header>
    <div class="toy-side"><Stage/><Examples/></div>
    <div class="work-side">
      <Editor/>
      <div class="pair"><Report/><Parts/></div>
    </div>
    <p class="print-hint">"To print a cam at its true size, press “Cutting template” first."</p>
    <cutting.TemplateDialog/>
    <toasts.ToastList/>
  </main>
}
