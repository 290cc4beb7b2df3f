// Which of a run of messages, numbered from 1, are on a page.
import ../share/limits { page_size }

// `earlier` and `later` are where the pages on either side start.
pub data Span { first: Int, earlier: Int?, later: Int? }

pub fn latest_start(count: Int) -> Int { count - page_size + 1 }

// `start` may come from an address, so it can be any number.
pub fn span(count: Int, start: Int) -> Span {
  first = start.clamp(1, max(1, count))
  Span {
    first,
    earlier: if first > 1 { max(1, first - page_size) } else { none },
    later: if first + page_size <= count { first + page_size } else { none },
  }
}
