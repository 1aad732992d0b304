# beehive
Estimates how many bees passed a hive's entrance in the last n ticks, within a chosen error and in very little memory. SPEC.md describes it, and NOTES.md has its rules.
