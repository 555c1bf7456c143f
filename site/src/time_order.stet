// A data table leaves rows that tie as they were given, whichever way it sorts. So one that's
// sorted by time has to be given its rows in that direction.
import extra/data_table

// `sort` is the table's, whose column of times is "at". `key` is a row's time, and what settles a
// tie.
pub fn arrange<T: Owned, K: Ordered + Owned>(
  take rows: List<T>,
  sort: Str,
  key: fn(T) -> K,
) -> List<T> {
  by_time = data_table.read_sorts(sort).first_where(it => it.field == "at") else return rows
  rows.sort_by(key)
  if by_time.is_descending { rows.reverse() }
  rows
}
