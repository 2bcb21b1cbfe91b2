# World Map From Exits

Draws an online game's zone map from a table of its exits.
