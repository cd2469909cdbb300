.editor { width: min(44rem, 100vw - 2rem); max-width: none; margin: auto }
.editor h2 { font-size: 1.5rem; font-weight: 400 }

/* The field leaves room for the names below it, so that they and Save stay in the window. */
form {
  --room: calc(62dvh - 11rem);
  --code-min-height: clamp(4.5rem, var(--room), 10rem);
  --code-max-height: clamp(4.5rem, var(--room), 50dvh);
  gap: min(1.25rem, 2dvh);
  max-width: none;
}

form:has(.alert) { --room: calc(62dvh - 16rem) }

/* The least height keeps the field from shifting at each keystroke. */
.changes { display: grid; align-content: start; gap: 0.5rem; min-height: 3rem }
.changes p { max-height: max(1lh, 15dvh - 2rem); overflow-y: auto }
.leaving strong { color: var(--destructive) }
