# Step Free Station Routes

`stepfree` reads a station that's drawn in cross section, and lists the areas in it.
