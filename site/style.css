@import "stet/look";

@palette { color: #e0a63c; gray: warm }

:root {
  --font-size: 14px;
  --font-heading: "Iowan Old Style", "Palatino Linotype", Palatino, Georgia, "Liberation Serif", serif;

  /* The map is ink on paper, whatever is around it. */
  --paper: #eee3c8;
  --shade: #d9cba9;
  --ground: #fffcf2;
  --ink: #2c241c;
  --red-ink: #b5281e;
}
