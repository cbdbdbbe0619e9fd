@import "stet/look";
@import "./styles/drawing.css";

@palette { color: #2c6a48; gray: warm }

:root {
  --font-heading: "Iowan Old Style", "Palatino Linotype", Palatino, Georgia, serif;
  --radius: 10px;
  --page: light-dark(#f5f1e6, #161a17);
  --paper: light-dark(#fffdf7, #202622);
  --ink: light-dark(#23302a, #eceee6);
}

body { background: var(--page) }
