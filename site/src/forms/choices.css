.several { display: grid; gap: 0.35rem; }
fieldset { display: flex; flex-flow: row wrap; gap: 0.3rem 1.2rem; }
fieldset label { text-transform: capitalize; }
