.sheet { margin-top: 1rem; }
.name { overflow-wrap: anywhere; }

@media (min-width: 821px) {
  .sheet :global(:is(table, th, td)) { font-size: 1.15rem; }
}
