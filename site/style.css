@import "stet/look";

@palette { color: #b5402a; gray: warm }

:root {
  --font-reading: Charter, "Iowan Old Style", "Noto Serif", Georgia, "Liberation Serif", serif;
  --font-heading: var(--font-reading);
  --font-size: 1rem;
  --radius: 0.7rem;
}
