# reconcile

A library for C programs that finds the differences between a local and a distant sorted catalog, over a slow link.
