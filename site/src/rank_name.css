.rank { white-space: nowrap; }
.rank i { display: inline-block; width: 0.7em; height: 0.7em; margin-inline-end: 0.25em; border-radius: 50%; box-shadow: 0 0 0 1px var(--earth); }
