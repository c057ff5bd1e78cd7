// The parts that the forms share.

// An input and its label. If what's typed is refused, Stet puts the reason after the label, inside
// the div. A hint goes inside the label, so `aria-label` keeps it out of the input's name.
pub view Field(label: Str, hint: Str? = none, ...input) {
  <div>
    <label>
      {label}
      <input aria-label={if hint is not none { label }} .../>
      if hint is some(words) { <small>{words}</small> }
    </label>
  </div>
}

// The buttons that end a dialog's form. `verb` labels the one that sends it.
pub view DialogFooter(verb: Str, is_destructive: Bool = false, on.cancel) {
  <footer>
    <button type="button" on.click={on.cancel()}>"Cancel"</button>
    <button class={if is_destructive { "danger" } else { "primary" }}>
      {verb}
    </button>
  </footer>
}
