// Finds the differences between the ship's catalog and the one ashore, over a slow link.

import ./catalog
import ./differences
