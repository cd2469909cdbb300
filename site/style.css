@import "stet/look";

/* The picture is an evening with the lights on, and the panel beside it is the invitation card. */
@palette { color: #7a3b69; gray: warm }

:root {
  --font-heading: "Iowan Old Style", "Palatino Linotype", Palatino, Georgia, "Liberation Serif", serif;
  --radius: 10px;
  --night: #191329;
  --starlight: #f4eefb;
  --dusk: #bfb3d6;
  --gold: #ffd479;
  --worry: #ffab9e;
  --paper: #fbf7f0;
}

body { background: var(--paper) }
p, h1, h2, h3 { margin: 0 }
h2 { font-family: var(--font-heading) }
