// The API has RFC 3339 times, and the rest of the program has whole seconds.
import error
import ./reports { Second, Span }

// Allows for a caller whose clock is a little fast.
const max_lead = 5m

pub fn second_of(time: Moment) -> Second {
  if Moment.from_seconds(time.seconds()) != time {
    fail error.bad_request("a time must be a whole second", code: "bad_time")
  }

  Second.of(time.seconds()) else fail error.bad_request("a time is out of range", code: "bad_time")
}

// The span that a caller is reporting on, which has to be over.
pub fn past_span(start: Moment, end: Moment, max_seconds: Int, now: Moment) -> Span {
  (first, last) = (second_of(start), second_of(end))
  if last <= first {
    fail error.bad_request("end must be after start", code: "bad_time")
  }

  if last - first > max_seconds {
    fail error.bad_request("an interval can last {max_seconds} seconds at most", code: "bad_time")
  }

  if end > now + max_lead {
    fail error.bad_request("end is in the future", code: "bad_time")
  }

  Span { start: first, end: last }
}

// The seconds that an engineer's `from` and `to` stand for. Either may be left out.
pub fn whole_hours(from: Moment?, to: Moment?) -> (Int, Int) {
  start = whole_hour(from) else 0
  end = whole_hour(to) else Int.max_value()
  if end <= start {
    fail error.bad_request("to must be after from", code: "bad_time")
  }

  (start, end)
}

// Totals are kept by the hour, so a time inside one couldn't be answered exactly.
fn whole_hour(time: Moment?) -> Second? {
  second = second_of(try time)
  if second % 3_600 != 0 {
    fail error.bad_request("a time must be a whole hour", code: "bad_time")
  }

  second
}
