// A field for one of the design's numbers.
import ./fields { Field }
import ./workshop

pub view Entry(field: Field, shown: Str, is_disabled: Bool = false) {
  <span class="input">
    <input
      aria-label={field.label()}
      inputmode={if field.takes_fractions() { "decimal" } else { "numeric" }}
      disabled={is_disabled}
      value={workshop.typed_in(field) else shown}
      on.input={workshop.type_in(field, value)}
      on.blur={workshop.finish_typing()}
      on.keydown.enter={workshop.finish_typing()}
    />
    <span>{field.unit()}</span>
  </span>
}
