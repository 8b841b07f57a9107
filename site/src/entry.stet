// The fields that numbers are typed in.
import ./fields { Field }
import ./workshop

// A field for one of the design's numbers.
pub view Entry(field: Field, shown: Str, is_disabled: Bool = false) {
  <NumberInput
    label={field.label()}
    unit={field.unit()}
    text={workshop.typed_in(field) else shown}
    takes_fractions={field.takes_fractions()}
    is_disabled={is_disabled}
    on.typing={workshop.type_in(field, value)}
    on.finish={workshop.finish_typing()}
  />
}

pub view NumberInput(
  label: Str,
  unit: Str,
  text: Str,
  takes_fractions: Bool,
  is_disabled: Bool = false,
  on.typing: Text,
  on.finish,
) {
  <span class="input">
    <input
      aria-label={label}
      inputmode={if takes_fractions { "decimal" } else { "numeric" }}
      disabled={is_disabled}
      value={text}
      on.input={on.typing(value)}
      on.blur={on.finish()}
      on.keydown.enter={on.finish()}
    />
    <span>{unit}</span>
  </span>
}
