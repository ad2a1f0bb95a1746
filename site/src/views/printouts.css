.printout {
  --paper: #fff;
  --shade: #e9e6df;
  --ground: #fff;
  background: #fff;
  color: var(--ink);
  font-size: 11px;
  line-height: 1.35;
  overflow-wrap: anywhere;
  print-color-adjust: exact;
}

header {
  display: flex;
  flex-wrap: wrap;
  align-items: baseline;
  justify-content: space-between;
  gap: 0 16px;
  margin-bottom: 6px;
  border-bottom: 3px double var(--ink);
}

h2 { margin: 0; font: 700 28px var(--font-heading) }
.figure { position: relative; width: 100%; break-inside: avoid }
.figure svg { position: absolute; inset: 0; width: 100%; height: 100%; margin: auto }

.legend {
  display: flex;
  flex-wrap: wrap;
  justify-content: center;
  gap: 4px 14px;
  margin: 0;
  padding: 0;
  list-style: none;
}

.legend li { display: flex; align-items: center; gap: 4px; margin: 0 }
.problem { margin-top: 6px; color: var(--red-ink); font-weight: 700 }

.room-list {
  columns: 190px;
  column-gap: 20px;
  margin: 10px 0 0;
  padding: 12px 0 0;
  border-top: 1px solid var(--ink);
  list-style: none;
}

.room-list li { margin: 0 0 12px; break-inside: avoid }
.room-list p { margin: 1px 0 0 }
h3 { margin: 0; font: 700 14px var(--font-heading) }
h3 small { color: inherit; font: 10px var(--font-sans); white-space: nowrap }
h3.level { margin-right: auto; font-size: 20px }
.notes { font: italic 13px var(--font-heading); white-space: pre-line }

@media screen {
  .printout {
    max-width: 780px;
    margin: 0 auto;
    padding: min(36px, 4vw);
    box-shadow: 0 8px 30px #0008;
  }

  .printout + .printout { margin-top: 24px }
  .sideways { max-width: 860px }
}

@page { margin: 12mm }
@page sideways { size: landscape }

@media print {
  .printout + .printout { break-before: page }
  .sideways { page: sideways }

  /*
   * In landscape, this leaves a quarter of the sheet for the heading and the legend. In portrait the
   * map's height is only 28/38 of that same short side, so turning the sheet never shrinks it.
   */
  .figure { max-height: 75vh }

  /* This leaves room for the heading and the legend, on both A4 and Letter. */
  .sideways .figure { max-height: 155mm }
}
