ul { display: grid; gap: 0.3rem; margin: 0; padding: 0; list-style: none; overflow-wrap: anywhere }
li { margin: 0; font-weight: 600 }
