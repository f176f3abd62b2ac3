.editor { width: min(34rem, 100vw - 1.5rem); }
form { display: grid; grid-template-columns: minmax(0, 1fr); gap: 0.8rem; }
h2, p { margin: 0; overflow-wrap: anywhere; }
.remove { margin-inline-end: auto; }
