// Support staff read what happened in one call.
import error
import json { Json }
import server/http { Request }
import server/verbs { Verbs }
import ./access { Identity, Support }
import ./episodes { Episode, Timeline }
import ./faults { Outcome }
import ./named { NamedLink }
import ./names { Name }
import ./state { database, State }
import ./times

// A page ends with the minute that takes it to this many episodes.
const page_size = 500

pub fn add_routes(edit router: http.Router<Identity>) {
  router.read("GET /calls/:call/timeline", show)
}

data Wanted is http.Query { from: Moment = Moment.epoch() }

data TimelineView {
  pending_minutes: Int,
  participants: List<ParticipantView>,
  episodes: List<EpisodeView>,
  next: Moment?,
}

TimelineView is Json { writes_null = true }

data ParticipantView {
  participant: Text,
  region: Text,
  client_version: Text,
  reported_seconds: Int,
  degraded_seconds: Int,
  degraded_seconds_by_cause: Map<Text, Int>,
}

data EpisodeView {
  start: Moment,
  end: Moment,
  senders: List<Text>,
  receivers: List<Text>,
  worst_loss_percent: Int,
  outcome: Outcome,
  explanations: List<List<NamedLink>>,
}

fn show(_: Support, request: Request, call: Name, wanted: Wanted) -> TimelineView {
  from = times.second_of(wanted.from)
  database.read(request, state => {
    participants = participants_of(state, call)
    if participants.is_empty() { fail error.not_found() }
    (episodes, next) = page(state, call, from, page_size)
    TimelineView {
      pending_minutes: state.stale.count_under(call),
      participants,
      episodes: episodes.map(episode => view_of(episode)),
      next: next.map(second => Moment.from_seconds(second)),
    }
  })
}

// These figures are for the whole call, whichever page they're on.
fn participants_of(state: State, call: Str) -> List<ParticipantView> {
  var degraded = Map<Text, Map<Text, Int>>()
  for row in state.tallies.all().under(call) {
    (_, _, name, cause) = row.key()
    degraded.get_or_insert(name, Map()).get_or_insert(cause, 0) += row.value().seconds
  }

  state.participants.all().under(call).to_list().map((((_, name), participant)) => {
    by_cause = degraded.swap_remove(name) else Map()
    ParticipantView {
      participant: name,
      region: participant.region,
      client_version: participant.client_version,
      reported_seconds: participant.reported_seconds,
      degraded_seconds: by_cause.values().sum(),
      degraded_seconds_by_cause: by_cause,
    }
  })
}

// The episodes from the minute that has `from` in it, and where the next page begins.
fn page(state: State, call: Str, from: Int, size: Int) -> (List<Episode>, Int?) {
  var timeline = Timeline()
  for row in state.episodes.all().under(call).from((call, from / 60 * 60)) {
    (_, minute, position) = row.key()
    if position == 0 and timeline.episodes.size >= size { return (timeline.episodes, minute) }
    timeline.add(row.value())
  }

  (timeline.episodes, none)
}

fn view_of(episode: Episode) -> EpisodeView {
  EpisodeView {
    start: Moment.from_seconds(episode.span.start),
    end: Moment.from_seconds(episode.span.end),
    senders: episode.senders,
    receivers: episode.receivers,
    worst_loss_percent: episode.worst_loss_percent,
    outcome: episode.outcome,
    explanations: episode.explanations,
  }
}
