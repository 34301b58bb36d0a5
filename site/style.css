@import "stet/look";

@palette { color: #14708f; gray: warm }

:root {
  --font-heading: "Iowan Old Style", "Palatino Linotype", Palatino, Charter, "Liberation Serif", serif;
  --paper: light-dark(#f5f0e6, #14181a);
  --sheet: light-dark(#fffdf9, #1d2326);

  /* Each kind of water has one color, in every drawing. */
  --release: light-dark(#2a9fd0, #3fb0e0);
  --existing: light-dark(#1d5f80, #2a6a8c);
  --unforecast: light-dark(#a5bec9, #27424f);
  --wetland: light-dark(#1f8f63, #3fbf8a);
  --lost: light-dark(#dd9a3c, #d9a04e);
  --downstream: light-dark(#8fbcd6, #5f8fab);
  --over: light-dark(#c93a2b, #f0705f);
  --hatching: repeating-linear-gradient(135deg, var(--over) 0 2px, transparent 2px 5px);
}

body { background: var(--paper); print-color-adjust: exact }
h1, h2, h3, p { margin: 0 }
h1, h2, h3 { font-family: var(--font-heading) }
h1 { font-size: 2rem; letter-spacing: -0.01em }
h2 { font-size: 1.35rem }

.page {
  display: grid;
  grid-template: "masthead masthead" auto "entries overview" auto "entries details" 1fr / 21rem minmax(0, 1fr);
  gap: 1.25rem 1.75rem;
  max-width: 92rem;
  margin: auto;
  padding: 1.25rem 1.75rem 3rem;
}

.masthead { grid-area: masthead; display: flex; flex-wrap: wrap; gap: 0.75rem; justify-content: space-between; align-items: center }
.overview { grid-area: overview; outline: none }
.entries { grid-area: entries }
.details { grid-area: details }
.entries, .details, .panel { display: grid; grid-template-columns: minmax(0, 1fr); gap: 1.25rem; align-content: start }

/* Several files draw the entries' labels, and a file's own sheet reaches only its own. */
.entries label { gap: 0.15rem; font-size: 0.8rem; min-width: 0 }

.panel {
  gap: 1rem;
  padding: 1.25rem 1.5rem;
  border: 1px solid var(--border);
  border-radius: 14px;
  background: var(--sheet);
  break-inside: avoid;
}

.release { --tone: var(--release) }
.existing { --tone: var(--existing) }
.unforecast { --tone: var(--unforecast) }
.wetland { --tone: var(--wetland) }
.lost { --tone: var(--lost) }
.downstream { --tone: var(--downstream) }
.over { --tone: var(--hatching) }

.lede { max-width: 48rem; font-size: 0.95rem; line-height: 1.5 }

/* A plot is drawn in its data's units, with y going up. */
.plot { display: block; width: 100%; scale: 1 -1 }
.plot rect, .plot polygon { fill: var(--tone) }

.legend { display: flex; flex-wrap: wrap; gap: 0.25rem 1.25rem; margin: 0; padding: 0; list-style: none }
.legend li { margin: 0; color: var(--muted-foreground); font-size: 0.8rem }

.key::before {
  content: "";
  display: inline-block;
  width: 0.8em;
  height: 0.8em;
  margin-right: 0.45em;
  border-radius: 3px;
  background: var(--tone);
}

/* This unseen part of a button stays where it was pressed, wherever the rest goes (src/press.stet).
   It couldn't be fixed to the window if the button were scaled, and a drag has no use for it. */
[data-held]:not(.sortable-handle):active { scale: none }

[data-held]:not(.sortable-handle):active::after {
  content: "";
  position: fixed;
  z-index: 10;
  left: calc(var(--press-x) - 1rem);
  top: calc(var(--press-y) - 1rem);
  width: 2rem;
  height: 2rem;
}

/* The entries scroll by themselves, so that any of them can be changed with its effect in view. */
@media screen and (width > 62rem) {
  .entries {
    position: sticky;
    top: 0;
    align-self: start;
    max-height: 100dvh;
    margin: -0.5rem;
    padding: 0.5rem 0.5rem 7rem;
    overflow-y: auto;
    scrollbar-width: thin;
  }
}

@media print {
  button:not(.column) { display: none }
}

@media (max-width: 62rem) {
  .page { grid-template: "masthead" "overview" "entries" "details" / minmax(0, 1fr); padding: 1rem 0.75rem 2rem }
  .panel { padding: 1rem }

  /* The answer changes height as a field is left, which mustn't move the button that's pressed. */
  .overview { overflow-anchor: none }
}
