// The earliest day that a book takes, and what a month is called.
import time { Date, YearMonth }

// No ticket is issued, and no month is closed, for an earlier day. A year that's typed with two
// digits would otherwise be taken at its word.
pub const first_day = Date { year: 2000, month: 1, day: 1 }

pub fn month_title(month: YearMonth) -> Text { "{time.month_names[month.month - 1]} {month.year}" }
