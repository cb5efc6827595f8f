// A time as a search may write it. Unlike a solution's, it needn't have a zone or a time of day.
import time

pub data SearchTime { moment: Moment }

pub SearchTime is Shown {
  fn text(self) -> Text { "{@moment}" }
}

pub SearchTime is FromText {
  misfit = "has to be a date or a time, as in 2026-01-02 or 2026-01-02T15:04:05Z"

  fn read(text: Str) -> SearchTime? {
    if time.Date.parse(text) is some(date) { return SearchTime { moment: date.start_of_day() } }

    // `time.parse` would refuse a bound past the year 9999, such as 9999-12-31T23:59:59-08:00.
    moment = time.parse_moment(text) else time.parse_moment("{text}Z")
    SearchTime { moment: try moment }
  }
}
