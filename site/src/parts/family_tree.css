/* The tree keeps each row to one line, and would cut off the words that say what isn't known. A row
   that's many generations in scrolls sideways, so that it still has room for them. */
.ancestors :global([role="treeitem"]) { height: auto; min-width: min-content; }
.words { display: flex; flex: 1; flex-wrap: wrap; align-items: baseline; gap: 0 0.6rem; min-width: 6rem; padding-block: 0.25rem; white-space: normal; overflow-wrap: anywhere; }

@media (pointer: coarse) {
  .ancestors :global([role="treeitem"]) { min-height: 2.5rem; }
}
