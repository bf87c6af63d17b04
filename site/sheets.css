/* The printed sheets. They're ink on white whatever the screen's theme, and lengths are millimeters. */
.wall-sheet {
  --ink: #1d2420;
  --tone: var(--ink);
  display: block;
  width: 100%;
  height: auto;
  background: white;
  fill: var(--ink);
  font-family: Arial, "Liberation Sans", Helvetica, sans-serif;
  font-weight: 400;
  text-rendering: geometricPrecision;
}

/* Red and blue belong to the courses, so no block has either. */
.tone-0 { --tone: #59635d; }
.tone-1 { --tone: #1f7a4a; }
.tone-2 { --tone: #6f42a8; }
.tone-3 { --tone: #0b7580; }
.tone-4 { --tone: #9a6500; }
.tone-5 { --tone: #a3357f; }
.tone-6 { --tone: #5f6f16; }
.course-red { --tone: #c9362c; }
.course-blue { --tone: #2160bd; }

.wall-sheet .bold { font-weight: 700; }
.wall-sheet .soft { fill: #59635d; }
.wall-sheet .white { fill: white; }
.wall-sheet .solid { fill: var(--tone); }
.wall-sheet .centered { text-anchor: middle; }
.wall-sheet .to-end { text-anchor: end; }

.wall-sheet .box { fill: white; stroke: #59635d; stroke-width: 0.25; }
.wall-sheet .tinted { fill: color-mix(in srgb, var(--tone) 12%, white); }
.wall-sheet .dark { fill: var(--ink); }
.wall-sheet .rule { stroke: var(--ink); stroke-width: 0.6; }
.wall-sheet .write-here { stroke: #8b948f; stroke-width: 0.25; stroke-dasharray: 0.4 0.8; }
.wall-sheet .dashed { stroke-dasharray: 1.2 0.8; }
.wall-sheet .connector { fill: none; stroke: var(--tone); stroke-width: 0.5; stroke-linejoin: round; }

.rosette-1 { --tone: #e3ac1c; }
.rosette-2 { --tone: #a3abb3; }
.rosette-3 { --tone: #bd7a42; }
.rosette .ribbon { fill: color-mix(in srgb, var(--tone) 78%, black); }
