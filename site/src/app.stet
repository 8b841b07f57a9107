import icons { Icon }
import page
import widgets/dialog
import widgets/tabs
import widgets/toasts
import widgets/tooltips
import ./cam_tabs { CamTabs }
import ./cutting
import ./draft
import ./editor { Editor }
import ./examples { Examples }
import ./history
import ./keys { shortcut_of }
import ./parts { Parts }
import ./report { Report }
import ./scrolling { SteadyMain }
import ./shaping
import ./sharing
import ./stage { Stage }
import ./workshop

// A file can only be handed over by the function that takes a Kit, whose cams are fit to cut.
claim never uses Files.download except [cutting.download]

fn press_key(event: KeyEvent) {
  shortcut = shortcut_of(event) else return

  // A dialog keeps its keys to itself, but only while it has the focus.
  if page.exists("dialog[open]") { return }
  event.prevent_default()
  match shortcut {
    :undo => workshop.go_back()
    :redo => workshop.go_forward()
    :cancel => draft.discard()
  }
}

view Page() {
  <SteadyMain class="workbench" is_held={shaping.is_holding} on.keydown={press_key(event)}>
    <header>
      <hgroup>
        <h1>"Wooden Cam Shaper"</h1>
        <p>"Draw how your toy should move, and cut the wheel that does it."</p>
      </hgroup>
      <Toolbar/>
    </header>
    <div class="toy-side"><Stage/><Examples/></div>
    <div class="work-side">
      <CamTabs/>
      <tabs.Panel id="cams" class="selected-cam">
        <Editor/>
        <div class="pair"><Report/><Parts/></div>
      </tabs.Panel>
    </div>
    <p class="print-hint">"To print a cam at its true size, press “Cutting template” first."</p>
    <cutting.TemplateDialog/>
    <dialog.ConfirmDialog/>
    <toasts.ToastList/>
    <tooltips.Tooltips/>
  </SteadyMain>
}

view Toolbar() {
  <div class="row">
    <button
      class="ghost icon"
      aria-label="Undo"
      data-tip="Undo"
      disabled={not history.can_undo}
      on.click={workshop.go_back()}
    >
      <Icon name={icons.undo_2}/>
    </button>
    <button
      class="ghost icon"
      aria-label="Redo"
      data-tip="Redo"
      disabled={not history.can_redo}
      on.click={workshop.go_forward()}
    >
      <Icon name={icons.redo_2}/>
    </button>
    <button class="ghost" on.click={sharing.copy_link()}>
      <Icon name={icons.link}/>"Copy link"
    </button>
    <cutting.TemplateButton/>
  </div>
}
