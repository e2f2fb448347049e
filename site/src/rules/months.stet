// The calendar's months, as the book knows them.
import time { YearMonth }

pub fn title(month: YearMonth) -> Text { "{time.month_names[month.month - 1]} {month.year}" }
