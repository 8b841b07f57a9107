// A field that a number is typed in.
import browser
import ./fields { Field }
import ./keys { Shortcut, shortcut_of }
import ./pressing
import ./typing { Typed }

pub view Entry(field: Field, shown: Str, is_disabled: Bool = false) {
  live typed = typing.typed_in(field)

  action finish_after_click() {
    restart if running

    await until not pressing.is_clicking
    _ = typing.finish()
  }

  // Returns false if there's no typing for this shortcut to act on.
  fn undo_or_redo(shortcut: Shortcut?) -> Bool {
    so_far = @typed else return false
    match shortcut {
      some(:undo) if not so_far.is_undone => typing.set(Typed { ..so_far, is_undone: true })
      some(:redo) => typing.set(Typed { ..so_far, is_undone: false })
      else => return false
    }

    true
  }

  // The browser's own Undo and Redo, from its menus or from a key that the page doesn't hear, would
  // go back through all that was ever typed here, even if the focus is elsewhere.
  fn take_over_history(event: InputEvent) {
    shortcut: Shortcut = match event.input_type {
      "historyUndo" => :undo
      "historyRedo" => :redo
      else => return
    }

    event.prevent_default()
    _ = undo_or_redo(shortcut)
  }

  <span class="input">
    <input
      aria-label={field.label()}
      inputmode={if field.takes_fractions() { "decimal" } else { "numeric" }}
      disabled={is_disabled}
      value={if @typed is some(typed) and not typed.is_undone { typed.text } else { shown }}
      on.mount={element.on_beforeinput(event => take_over_history(event))}
      on.input={typing.set(Typed { field, text: value })}
      on.blur={finish_after_click()}
      on.keydown.enter={_ = typing.finish()}
      on.keydown={
        if undo_or_redo(shortcut_of(event)) {
          event.prevent_default()
          event.stop_propagation()
        }
      }
    />
    <span>{field.unit()}</span>
  </span>
}
