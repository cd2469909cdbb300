main {
  display: grid;
  grid-template: "header stage" auto "panel stage" minmax(0, 1fr) / 23.5rem minmax(0, 1fr);
  height: 100dvh;
  min-height: 34rem;
}

/* Any sentence may have a long name in it. */
main :global(p) { overflow-wrap: anywhere }

header { grid-area: header; padding: 1.5rem 1.5rem 0.75rem; background: var(--paper) }
h1 { font-size: 1.9rem; font-weight: 400; line-height: 1.1; letter-spacing: -0.01em }
h1 em { color: var(--primary-text) }
header p { margin-top: 0.5rem; color: var(--muted-foreground) }

aside {
  grid-area: panel;
  display: flex;
  flex-direction: column;
  gap: 1.25rem;
  padding: 0.5rem 1.5rem 1.5rem;
  overflow-y: auto;
  background: var(--paper);
}

.stage {
  --background: var(--night);
  --card: #463865;
  --popover: #463865;
  --muted: #2b2140;
  --secondary: #2f2447;
  --accent: #463865;
  --muted-foreground: var(--dusk);
  grid-area: stage;
  display: flex;
  flex-direction: column;
  color: var(--starlight);
  background: radial-gradient(ellipse at 50% 42%, #2b1f45, var(--night) 72%);
}

.banner {
  display: flex;
  align-items: center;
  justify-content: center;
  gap: 0.75rem;
  min-height: 2.5rem;
  padding: 0 1rem;
  text-align: center;
}

.banner :global(p) { font: 1.15rem var(--font-heading); color: var(--gold) }

.has-plan .banner { min-height: 0 }

.frame { position: relative; flex: 1; min-height: 0 }

.welcome { position: absolute; inset: 0; display: grid; place-content: center; gap: 0.5rem; padding: 2rem; text-align: center }
.welcome h2 { font-size: 2rem; font-style: italic; font-weight: 400; color: var(--gold) }
.welcome p { color: var(--dusk) }

.working {
  position: absolute;
  inset: 50% auto auto 50%;
  translate: -50% -50%;
  display: flex;
  align-items: center;
  gap: 0.6rem;
  padding: 0.75rem 1.25rem;
  border-radius: 2rem;
  background: var(--night);
}

/* Its height is fixed, so that the picture doesn't shift under the pointer as chains come and go. */
.stage footer {
  display: grid;
  align-content: safe center;
  gap: 0.5rem;
  height: 8.25rem;
  padding: 0.5rem 1rem;
  overflow-y: auto;
  text-align: center;
  border-top: 1px solid rgb(255 255 255 / 0.08);
  background: rgb(0 0 0 / 0.18);
}

@media (max-width: 900px) {
  .stage footer { height: auto; min-height: 8.25rem; padding-block: 1rem }
  main { grid-template: "header" "stage" "panel" / minmax(0, 1fr); height: auto }
  header, aside { padding: 1.25rem 1rem }
  .frame { flex: none; aspect-ratio: 1040 / 680 }
  .has-plan .frame { aspect-ratio: auto }
}

@media (max-width: 639px) {
  .frame { aspect-ratio: 480 / 680 }
}
