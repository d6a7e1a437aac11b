// What the operators' routes share for replies that come in pages.

pub type PageSize = Int where 1 <= it <= 1_000

pub const default_page_size: PageSize = 100

// A read asks for one row more than its page holds. This drops that row, and returns `next`.
pub fn cut_page<T, K: Owned>(edit rows: List<T>, limit: PageSize, key: fn(T) -> K) -> K? {
  if rows.size <= limit { return none }
  rows.truncate(limit)
  key(rows[limit - 1])
}
