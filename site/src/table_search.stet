// Makes a table's search ignore all that share/searching.stet does. A table needs both of these,
// and rows that have a `search_alias`.
import extra/data_table { Column, Query }
import ../../share/searching

// Keep the query as it was typed, and give the table this.
pub fn plain_query(typed: Query) -> Query {
  Query { ..typed, search: searching.plain(typed.search) }
}

// The column for a donor's name. The search also finds a row by its alias, and by `also_searched`.
pub fn donor_column(field: Str, also_searched: List<Text> = []) -> Column {
  data_table.column(
    field,
    "Donor",
    cell_class: "wrap",
    also_shows: ["search_alias"] + also_searched,
  )
}
