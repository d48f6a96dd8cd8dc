/* The printer needs every name and figure in full, so the columns follow what's in them. */
.output :global(table) { table-layout: auto; }
.output :global(td.name) { min-width: 12rem; white-space: normal; overflow-wrap: anywhere; }

@media print {
  .output :global(table) { font-size: 11px; }
}
