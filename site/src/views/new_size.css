.new-size h2 { outline: none }
.new-size ul { margin: 0; max-height: 40dvh; overflow-y: auto }
