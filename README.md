# rowbind
Delivers batches of query results straight into an application's own records, with length indicators, null markers and a status for every row.
