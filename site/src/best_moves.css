.spelled { display: grid; gap: 0.125rem; padding-block: 0.25rem; overflow-wrap: anywhere }
