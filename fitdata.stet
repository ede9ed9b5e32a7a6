// Draws whole-number datasets that match a stated mean, spread, median and range, or shows why
// rounded summary figures cannot all be true.

pub module

import ./src/figure

pub type Figure = figure.Figure
pub type Rounding = figure.Rounding
pub type NotAFigure = figure.NotAFigure
