input { width: 100%; min-width: 0; text-align: end; font-variant-numeric: tabular-nums }
