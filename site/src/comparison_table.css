/* Everything wraps, so that the table fits a phone. A name can be 60 letters with no space. */
.comparison :global(:is(th, td)) { min-width: 0; white-space: normal }
.comparison :global(th) { vertical-align: bottom }
.comparison :global(th:last-child) { width: 30% }
.comparison :global(th:last-child), .comparison > p { overflow-wrap: anywhere }
