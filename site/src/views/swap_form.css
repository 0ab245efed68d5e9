h2, fieldset label { overflow-wrap: anywhere }
fieldset { display: grid; gap: 0.5rem; margin: 0 }
.size { margin-inline-start: auto }
