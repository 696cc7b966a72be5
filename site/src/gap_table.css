.gap-table :global(table) { table-layout: fixed; min-width: 0 }
.gap-table :global(th:first-child) { width: 28% }
.gap-table :global(:is(th, td):not(:first-child)) { padding-inline: 0.3rem 0; text-align: center }
.gap-table :global(th:not(:first-child) button) { justify-content: center; width: 100% }
.gap-table :global(td:first-child) { min-width: 0; overflow-wrap: anywhere }
a:not(.name) { display: block; text-decoration: none }
a:hover { filter: brightness(0.94) }

@media (max-width: 36rem) {
  .gap-table { font-size: 0.85rem }
  .gap-table :global(th) { font-size: 0.75rem }
  .gap-table :global(th button) { gap: 0; margin: 0; padding-inline: 0 }
  .gap-table :global(th:not([aria-sort$=ending]) svg) { display: none }
}
