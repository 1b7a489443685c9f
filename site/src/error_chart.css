.gross-and-net { display: flex; flex-wrap: wrap; align-items: baseline; gap: 0 .35rem; margin: 0 }
.gross-and-net :global(dd) { margin: 0 .4rem 0 0 }
