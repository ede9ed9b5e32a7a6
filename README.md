# fitdata

Draws whole-number datasets that match a stated mean, spread, median and range, or shows why rounded summary figures cannot all be true.
