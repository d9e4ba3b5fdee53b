# invasion
Grows fingers of fluid through any network by invasion percolation. SPEC.md says what it's to do.
