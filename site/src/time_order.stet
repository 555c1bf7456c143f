// A data table leaves rows that tie as they were given, whichever way it sorts. So one that's
// sorted by time has to be given its rows in that direction.
import fields
import extra/data_table { Column, Query }

// A data table whose column of times is "at". `place_of` is a row's time, and what settles a tie.
pub helper table_by_time<T: fields.Fields + Owned + Copy, K: Ordered + Owned>(
  rows: List<T>,
  id_of: fn(T) -> Text,
  place_of: fn(T) -> K,
  columns: [Column],
  selectable: Bool = false,
  on.query: Query,
) {
  var sort = ""
  pub live table = data_table.table(
    arrange(rows, @sort, place_of),
    id_of,
    columns,
    selectable: selectable,
    on.query: {
      on.query(value)
      @sort = value.sort
    },
  )
}

fn arrange<T: Owned, K: Ordered + Owned>(
  take rows: List<T>,
  sort: Str,
  key: fn(T) -> K,
) -> List<T> {
  by_time = data_table.read_sorts(sort).first_where(it => it.field == "at") else return rows
  rows.sort_by(key)
  if by_time.is_descending { rows.reverse() }
  rows
}
