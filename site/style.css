@import "stet/look";
@import "./styles/frame.css";
@import "./styles/panel.css";
@import "./styles/drawing.css";
@import "./styles/rehearsal.css";
@import "./styles/practice.css";
@import "./styles/printout.css";

@palette { color: #2c6a48; gray: warm }

:root {
  --font-heading: "Iowan Old Style", "Palatino Linotype", Palatino, Georgia, serif;
  --radius: 10px;
  --page: light-dark(#f5f1e6, #161a17);
  --paper: light-dark(#fffdf7, #202622);
  --ink: light-dark(#23302a, #eceee6);
  --wall: light-dark(#fbf9f0, #1c2420);
  --cutting: light-dark(#136f86, #6cc8de);
  --waste: light-dark(#a4501c, #eda36c);
  --parent: light-dark(#477a36, #93c77c);
  --alarm: light-dark(#b3261e, #ff938a);
  --spotlight: #f3b71b;
}

.fate-cutting { --fate: var(--cutting) }
.fate-waste { --fate: var(--waste) }
.fate-parent { --fate: var(--parent) }

body { background: var(--page) }
h2 { font-family: var(--font-heading) }

@media print {
  :root { color-scheme: light; --page: white; --paper: white; --wall: white; background: white }
}
