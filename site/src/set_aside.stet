// Saved films that the page could not read.
