@import "stet/look";

/* The green of a reading lamp, on warm paper. Each view's own styles are in the file beside it. */
@palette { color: #1f5f4a; gray: warm }

:root {
  --font-size: 16px;
  --font-heading: "Iowan Old Style", "Palatino Linotype", Palatino, Charter, Georgia, serif;
  --desk: light-dark(#f6f2e9, #171613);
  --paper: light-dark(#fffdf7, #24221d);
  --red-ink: light-dark(#a8342a, #f0968c);
  --card-rule: light-dark(#dc9a90, #8a4a42);
}

body { background: var(--desk) }
h1 { font-size: 1.9rem }

.brand { font: 700 1.1rem / 1.1 var(--font-heading) }
.shell > header nav .badge { background: var(--primary); color: var(--primary-foreground) }
.account { flex-wrap: nowrap }
.account a { flex-wrap: nowrap; color: inherit; text-decoration: none }
.account .name { max-width: 9rem; overflow: hidden; text-overflow: ellipsis; white-space: nowrap }

/* For a button on the desk, where the look's gray ones are too faint. */
.outlined { border: 1px solid var(--input); background: var(--paper) }
.outlined:hover { background: var(--muted) }

/* A browser would otherwise turn each line by its own first letter, and not as the text is shown. */
textarea[dir=auto] { unicode-bidi: isolate }

.empty { gap: 0.9rem }
.card { --card: var(--paper) }
.start-round { max-width: 44rem }
.publish { max-width: none }
.small-form { max-width: 28rem }

.index-cards { display: grid; grid-template-columns: repeat(auto-fill, minmax(min(19rem, 100%), 1fr)); gap: 1.25rem }
.beside-form { display: grid; grid-template-columns: 24rem minmax(0, 1fr); gap: 2rem; align-items: start }

@media (max-width: 52rem) {
  .beside-form { grid-template-columns: minmax(0, 1fr) }
}

@media (max-width: 66rem) {
  .account .name { display: none }
}

@media print {
  body { background: none }
  .account { display: none }

  /* No view's own layout may bring these back, since printouts go on the notice board. */
  .screen-only, .hidden-words { display: none !important }
}

/* What a librarian has written about a suggestion. */
.note {
  padding: 0.5rem 0.75rem;
  border-inline-start: 3px solid var(--primary-text);
  background: color-mix(in srgb, var(--primary) 9%, var(--paper));
  font-size: 0.925rem;
  white-space: pre-line;
  overflow-wrap: anywhere;
}

/* A hidden suggestion's words in the results, which only librarians are sent. */
.hidden-words { padding: 0.5rem 0.75rem; border: 1px dashed var(--input); border-radius: var(--radius) }

.sign-in { width: 100%; max-width: 24rem; margin-inline: auto }
fieldset[name=code] { display: contents }
