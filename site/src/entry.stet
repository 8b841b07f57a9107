// The fields that numbers are typed in.
import browser
import ./fields { Field, Typing }
import ./keys { Shortcut, shortcut_of }
import ./pressing
import ./workshop

// A field for one of the design's numbers.
pub view Entry(field: Field, shown: Str, is_disabled: Bool = false) {
  <NumberInput
    label={field.label()}
    unit={field.unit()}
    shown={shown}
    typed={workshop.typed_in(field)}
    takes_fractions={field.takes_fractions()}
    is_disabled={is_disabled}
    on.typing={workshop.type_in(field, value)}
    on.finish={workshop.finish_typing()}
  />
}

pub view NumberInput(
  label: Str,
  unit: Str,
  shown: Str,
  typed: Typing?,
  takes_fractions: Bool,
  is_disabled: Bool = false,
  on.typing: Typing,
  on.finish,
) {
  action finish_after_click() {
    restart if running

    await until not pressing.is_clicking
    await on.finish()
  }

  // Returns false if there's no typing for this shortcut to act on.
  fn undo_or_redo(shortcut: Shortcut?) -> Bool {
    typing = typed else return false
    match shortcut {
      some(:undo) if not typing.is_undone => on.typing(Typing { ..typing, is_undone: true })
      some(:redo) => on.typing(Typing { ..typing, is_undone: false })
      else => return false
    }

    true
  }

  // The browser's own Undo and Redo, from its menus or from a key that the page doesn't hear, would
  // go back through all that was ever typed here, even if the focus is elsewhere.
  fn take_over_history(event: InputEvent) {
    shortcut: Shortcut = match event.input_type {
      "historyUndo" => :undo
      "historyRedo" => :redo
      else => return
    }

    event.prevent_default()
    _ = undo_or_redo(shortcut)
  }

  <span class="input">
    <input
      aria-label={label}
      inputmode={if takes_fractions { "decimal" } else { "numeric" }}
      disabled={is_disabled}
      value={if typed is some(typing) and not typing.is_undone { typing.text } else { shown }}
      on.mount={element.on_beforeinput(event => take_over_history(event))}
      on.input={on.typing(Typing { text: value })}
      on.blur={finish_after_click()}
      on.keydown.enter={on.finish()}
      on.keydown={
        if undo_or_redo(shortcut_of(event)) {
          event.prevent_default()
          event.stop_propagation()
        }
      }
    />
    <span>{unit}</span>
  </span>
}
