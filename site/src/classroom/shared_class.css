.exits { --gap: 1.25rem; }
