import ./grid { Grid }

// Reads a map whose rows have spaces between them, such as "ww wG".
pub fn grid_of(rows: Str) -> Grid {
  Grid.from_rows(rows.split(' ').map(row => "{row}")) else panic("the test's map is misspelled")
}
