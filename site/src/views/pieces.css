.piece-r200 { --colour: #f0a04b; --ink: #5c2c00 }
.piece-r100 { --colour: #7fb2e5; --ink: #0d2f5c }
.piece-r50 { --colour: #dd8fb8; --ink: #58103a }
.piece-r20 { --colour: #cba57f; --ink: #46280d }
.piece-r10 { --colour: #8cc98f; --ink: #0f4019 }
.piece-r5, .piece-r2, .piece-r1 { --colour: #c9cdd0; --ink: #2f3437 }
.piece-c50, .piece-c20 { --colour: #d9b25a; --ink: #4a3406 }
.piece-c10 { --colour: #d68f63; --ink: #47200a }

.piece-r5 { --size: 3.6em }
.piece-r2 { --size: 3.3em }
.piece-r1 { --size: 2.95em }
.piece-c50 { --size: 3.15em }
.piece-c20 { --size: 2.8em }
.piece-c10 { --size: 2.55em }

.note, .coin { display: grid; place-items: center; color: var(--ink); user-select: none }
.note b, .coin b { font-weight: 800; line-height: 1 }

.note {
  align-content: space-evenly;
  width: 4.9em;
  height: var(--note-height, 8.5em);
  border-radius: 4px;
  outline: 1px solid color-mix(in srgb, var(--ink) 35%, transparent);
  outline-offset: -5px;
  background:
    repeating-radial-gradient(circle at 50% 70%, #fff3 0 1px, transparent 1px 5px),
    linear-gradient(160deg, color-mix(in srgb, var(--colour), white 45%), var(--colour) 60%);
  box-shadow: 0 1px 2px #000a;
}

.note b { font-size: 1.3em }

/* Drained of its own colours, the animal looks printed in the note's ink. */
.note i { font-size: 2.3em; font-style: normal; line-height: 1; mix-blend-mode: luminosity; opacity: 0.85 }

.coin {
  width: var(--size);
  height: var(--size);
  border-radius: 50%;
  outline: 1px dotted color-mix(in srgb, var(--ink) 55%, transparent);
  outline-offset: -4px;
  background: linear-gradient(140deg, color-mix(in srgb, var(--colour), white 60%), var(--colour) 55%);
  box-shadow: 0 2px color-mix(in srgb, var(--colour), black 40%), 0 3px 2px #0008;
}

.coin.piece-r5 { background: radial-gradient(circle, #e3bf6a 44%, #9a8242 46%, #dfe2e4 49%, #bfc4c7) }
.coin b { font-size: 0.95em }

.stack-of { font-size: 1rem; display: grid; place-items: end center; min-height: 5.2em }
.stack-of:has(.note) { padding-top: 1.2em }
.layer { grid-area: 1 / 1; translate: calc(sin(var(--layer) * 2.4) * 2.5px) calc(var(--layer) * -3px) }
.layer:has(.note) { rotate: calc(sin(var(--layer) * 2.4) * 2deg) }
.vacant { opacity: 0.5; filter: saturate(0.5) }
