/* The tree keeps each row to one line, and would cut off the words that say what isn't known. */
.ancestors :global([role="treeitem"]) { height: auto; }
.words { display: flex; flex: 1; flex-wrap: wrap; align-items: baseline; gap: 0 0.6rem; min-width: 0; padding-block: 0.25rem; white-space: normal; overflow-wrap: anywhere; }

@media (pointer: coarse) {
  .ancestors :global([role="treeitem"]) { min-height: 2.5rem; }
}
