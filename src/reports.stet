// What a client counted in one interval. Times are whole seconds since 1970.
import json { Json }
import ./names { Name }

pub const max_interval = 30

pub type Second = Int where 0 <= it <= 300_000_000_000  // past the year 9999
pub type Packets = Int where 0 <= it <= 1_000_000_000

// The seconds from `start` up to, but not including, `end`.
pub data Span { start: Second, end: Second } where start < end

pub fn Span.seconds(self) -> Int { @end - @start }

pub fn Span.has(self, second: Int) -> Bool { @start <= second < @end }

// Whether it has any of the seconds from `start` up to `end`.
pub spec fn Span.meets(self, start: Int, end: Int) -> Bool { @start < end and start < @end }

// How many seconds are in both spans.
pub fn Span.overlap(self, other: Span) -> Int {
  max(min(@end, other.end) - max(@start, other.start), 0)
}

pub fn Span.widened(self, by: Size) -> Span { Span { start: max(@start - by, 0), end: @end + by } }

pub spec fn Span.is_minute(self) -> Bool { @start % 60 == 0 and @end == @start + 60 }

// The whole minutes that this span touches.
pub fn Span.minutes(self) -> List<Span> {
  claim every minute: Span {
    if minute.is_minute() and minute.meets(@start, @end) { result.has(minute) }
  }

  var minutes = List<Span>()
  for start in @start / 60 * 60..@end by 60 { minutes.push(Span { start, end: start + 60 }) }
  minutes
}

expect Span { start: 59, end: 120 }.minutes().map(minute => minute.start) == [0, 60]

// A stream is `muted` or `paused` in an interval if it was for any part of it.
pub type StreamState = active | muted | paused
pub StreamState is Json

pub data Sent is Json { stream: Name, packets: Packets, state: StreamState }
pub data Received is Json { sender: Name, stream: Name, packets: Packets, state: StreamState }

// Each stream is listed once, in the order of the names, so the same counts make an equal report.
pub data Report { span: Span, sent: List<Sent>, received: List<Received> }
