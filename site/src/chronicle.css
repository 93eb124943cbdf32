/* The columns are set close, so that all ten fit beside the budget. */
.chronicle :global(td), .chronicle :global(th) { min-width: 0; padding-inline: 0.4rem }
