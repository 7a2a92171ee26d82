// Stores pass-or-fail tables of a ship's ability to hold its position, as the boundary between
// passing and failing, and answers a display's questions from the stored bits.

pub module

import ./src/boundary
import ./src/grid as grids
import ./src/tables

pub type Axis = grids.Axis
pub type BadGrid = grids.BadGrid
pub type BadReading = grids.BadReading
pub type Cell = grids.Cell
pub type Grid = grids.Grid
pub type Weather = grids.Weather
pub type StrayPass = boundary.StrayPass
pub type Table = tables.Table
pub type WrongSize = tables.WrongSize
