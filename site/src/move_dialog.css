.move { width: min(30rem, 100vw - 2rem); margin: auto }
.choices { display: grid; grid-template-columns: minmax(0, 1fr); gap: 1rem }
h2 { font-size: 1.5rem; font-weight: 400; overflow-wrap: anywhere }
h3, label { grid-column: 1 / -1; font: inherit; font-weight: 600 }

/* Many tables scroll, so that a refusal and the buttons below stay in the window. */
.destinations { display: grid; grid-template-columns: repeat(auto-fill, minmax(7.5rem, 1fr)); gap: 0.4rem; max-height: 36dvh; padding: 3px; margin: -3px; overflow-y: auto }
.destinations button { justify-content: space-between }

form { display: grid; grid-template-columns: minmax(0, 1fr) auto; gap: 0.4rem; max-width: none }
footer { display: flex; flex-wrap: wrap; gap: 0.5rem }
footer .alert { flex-basis: 100% }
.cancel { margin-left: auto }
