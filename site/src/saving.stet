// The design that the browser keeps, which all of its tabs share.
import storage
import widgets/toasts
import ./design { Design, example }
import ./workshop

live slot = storage.slot("design", example(:bird), on.outside_change: workshop.forget_edits())

pub live saved = @slot.value
pub live is_unreadable = @slot.is_unreadable

// This is for history.stet, so that every change can be undone.
pub fn save(changed: Design) { @slot.set(changed) }

// A toast with a button goes when its task stops, so this one doesn't outlast the bird. A line in
// the page would move the graph as it went, perhaps in the middle of a drag.
task report_unreadable {
  // If a change couldn't be saved, the damage is still there but the bird isn't.
  run while @is_unreadable and @saved == example(:bird)

  message = "Your saved design couldn't be read, so this is the bird."
  _ = await toasts.show_with_button(message, "OK", kind: :warning, duration: 0s)
}
