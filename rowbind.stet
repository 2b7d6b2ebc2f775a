// Delivers batches of query results straight into an application's own records.

pub module

import ./src/batch
import ./src/binding
import ./src/cursor
import ./src/layout
import ./src/pieces
import ./src/plan
import ./src/report
import ./src/stand_in

// The results, as a driver hands them over.
pub type Batch = batch.Batch
pub type Kind = batch.Kind
pub type Scale = batch.Scale
pub type Value = batch.Value
pub type BadRow = batch.BadRow

// The application's records.
pub type Plan = plan.Plan
pub type Binding = binding.Binding
pub type Storage = binding.Storage
pub type Width = binding.Width
pub type Places = binding.Places
pub type Indicator = binding.Indicator
pub type IndicatorStorage = binding.IndicatorStorage
pub type StandIn = stand_in.StandIn
pub type Capacity = layout.Capacity
pub type BadBinding = binding.BadBinding
pub type Overlap = binding.Overlap
pub type Target = binding.Target

// What an indicator holds for a missing value, and for one that couldn't be stored.
pub const null_marker = binding.null_marker
pub const error_marker = binding.error_marker

// Fetching.
pub type Cursor = cursor.Cursor
pub type WrongColumns = cursor.WrongColumns
pub type ShortBuffer = cursor.ShortBuffer

// What happened to each row.
pub type Report = report.Report
pub type Status = report.Status
pub type Problem = report.Problem
pub type Trouble = report.Trouble

// Oversized values.
pub type Pieces = pieces.Pieces
pub type Piece = pieces.Piece
pub type PieceError = pieces.PieceError
