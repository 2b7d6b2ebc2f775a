// Delivers batches of query results straight into an application's own records.

pub module

import ./src/batch

// The results, as a driver hands them over.
pub type Batch = batch.Batch
pub type Kind = batch.Kind
pub type Scale = batch.Scale
pub type Value = batch.Value
pub type BadRow = batch.BadRow
