// Recognizes recipes on a crafting grid.

pub module

import ./src/grid as grids

pub type Item = grids.Item
pub type Cell = grids.Cell
pub type Grid = grids.Grid
