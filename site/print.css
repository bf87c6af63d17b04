/* A printout is just the sheets, one to a page. They have their own margins. */
@page a4 { size: A4 landscape; margin: 0; }
@page a3 { size: A3 landscape; margin: 0; }

@media print {
  body :not(:has(.wall), .wall, .pinned, .wall-sheet, .wall-sheet *) { display: none !important; }

  /* The panes round the wall scroll, and would cut it off after one page. */
  :has(.wall) { all: unset !important; display: block !important; }

  /* Each is a hair under the paper's size, so that rounding can't spill onto a blank page. */
  .paper-a4 { page: a4; width: 296mm; }
  .paper-a3 { page: a3; width: 418mm; }

  .wall { max-width: 100%; }
  .pinned { break-inside: avoid; }
  .unprinted { display: none; }
}
