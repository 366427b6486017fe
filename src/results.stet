// Keeps each minute's saved results up to date with its reports.
//
// A change that saves evidence marks the minutes that it could affect as stale. A few seconds
// later, a job analyzes each one outside any change, so that reports keep coming in meanwhile. The
// result replaces the minute's last one, so nothing is counted twice.
import json { Json }
import tasks
import server/http
import server/jobs
import server/saved_state { Tx }
import server/store
import ./access { Identity }
import ./analysis { Analysis, Degraded }
import ./analysis_rule { has_replaced, seconds_of, tallied }
import ./episodes { Episode }
import ./reach_rule { is_marked, longest_of, revision_of, stays_stale }
import ./reports { Second, Span }
import ./state { database, Group, RelayFaults, Stale, State, Tally }
import ./summaries { Summary }
import ./summary_rule { adds_up_relays }

// Lets everyone's reports of the same interval be analyzed together.
const delay = 5s

data Minute { call: Text, start: Second }
Minute is Json { is_saved = true }

data Analyses {}

Analyses is jobs.Queue {
  name = "analyses"
  Value = Minute
}

pub fn add_jobs(edit router: http.Router<Identity>) {
  // A minute of the largest call takes several seconds, which is too near the usual CPU limit.
  options = jobs.Options {
    give_up: :not_ever,
    max_concurrent: 2,
    try_timeout: 5m,
    limits: tasks.Limits { cpu: :total(60s) },
  }

  router.background(() => jobs.when_due(database, s => s.stale.times(it => it.due), enqueue))
  router.background(() => Analyses {}.run(database, :exact, analyze, save, options))
}

// Call this in the change that saves a report or an attachment for `span`.
pub fn mark_stale(edit state: State, call: Str, span: Span, now: Moment) {
  claim is_marked(old state, state, call, span, longest_of(state, call))
    and stays_stale(old state, state)

  minutes = analysis.reach(state, call, span).minutes()
  for at, minute in minutes {
    invariant stays_stale(old state, state)
    invariant every done in minutes[..at] {
      revision_of(state, call, done.start) is some(new)
        and if revision_of(old state, call, done.start) is some(was) { new > was }
    }

    key = (call, minute.start)
    if not state.stale.update(key, stale => stale.revision += 1) {
      state.stale.insert(key, Stale { revision: 0, due: now + delay })
    }
  }
}

// A minute has one job at most, since it isn't due again until that job has been saved.
fn enqueue(edit state: State, edit tx: Tx, key: (Text, Int)) {
  _ = state.stale.update(key, stale => stale.due = none)
  Analyses {}.add(edit tx, key.0, Minute { call: key.0, start: key.1 })
}

// Owners' jobs take turns, so old minutes share one owner, and don't hold up the calls under way.
pub fn add_to_backlog(edit state: State, edit tx: Tx, call: Str, start: Second) {
  if state.stale.has((call, start)) { return }
  state.stale.insert((call, start), Stale { revision: 0, due: none })
  Analyses {}.add(edit tx, "old calls", Minute { call, start })
}

type Analyzed { revision: Int, analysis: Analysis }
  claim every name: Text { seconds_of(name, @analysis.degraded) <= 60 }

fn analyze(job: jobs.Job<Minute>) -> Analyzed {
  Minute { call, start } = copy job.value
  store.read_state(database.state(), state => {
    stale = state.stale.get((call, start)) else panic("a minute is stale until its job is saved")
    found = analysis.analyze(state, call, Span { start, end: start + 60 })
    Analyzed { revision: stale.revision, analysis: found }
  })
}

fn save(edit state: State, edit tx: Tx, minute: Minute, analyzed: Analyzed) {
  // A minute that was marked again during its analysis is due for another.
  claim if revision_of(old state, minute.call, minute.start) is some(revision)
      and revision != analyzed.revision {
    state.stale.row((minute.call, minute.start)) is some(stale)
      and stale.revision == revision
      and stale.due is not none
  }

  key = (minute.call, Int(minute.start))
  replace_results(edit state, minute, analyzed.analysis)

  // If more evidence came during the analysis, go round again.
  if state.stale.get(key)?.revision == analyzed.revision {
    state.stale.remove(key)
  } else {
    _ = state.stale.update(key, stale => stale.due = tx.now + delay)
  }
}

fn replace_results(edit state: State, minute: Minute, found: Analysis) {
  // The minute's saved episodes are this analysis's, and no others.
  claim has_episodes(state, minute, found.episodes)

  replace_episodes(edit state, minute, found.episodes)
  remove_tallies(edit state, minute)
  add_tallies(edit state, minute, found.degraded)
  replace_summaries(edit state, minute, found.summaries)
}

fn replace_episodes(edit state: State, minute: Minute, found: [Episode]) {
  claim has_episodes(state, minute, found)

  _ = state.episodes.remove_range(:under((minute.call, Int(minute.start))))
  for at, episode in found {
    invariant has_episodes(state, minute, found[..at])

    state.episodes.insert((minute.call, minute.start, at), episode)
  }
}

// Also takes them out of the totals.
fn remove_tallies(edit state: State, minute: Minute) {
  claim every one: (Text, Int, Text, Text) {
    is_removed = one.0 == minute.call and one.1 == minute.start
    identical(state.tallies.row(one), if is_removed { none } else { (old state).tallies.row(one) })
  }

  old_keys = state.tallies.keys_in(:under((minute.call, Int(minute.start))))
  for done, old_key in old_keys {
    invariant every one: (Text, Int, Text, Text) {
      identical(
        state.tallies.row(one),
        if old_keys[..done].has(one) { none } else { (old state).tallies.row(one) },
      )
    }

    tally = state.tallies.get(old_key) else panic("it was just listed")
    state.tallies.remove(old_key)
    add_to_total(edit state, tally.group, -tally.seconds)
  }

  prove every one in old_keys { one.0 == minute.call and one.1 == minute.start }
}

// Also adds them to the totals. The minute has to have none yet.
fn add_tallies(edit state: State, minute: Minute, found: [Degraded]) {
  proved require every one: (Text, Int, Text, Text) {
    if one.0 == minute.call and one.1 == minute.start { state.tallies.row(one) is none }
  }

  claim has_replaced(old state, state, minute.call, minute.start, found)

  hour = minute.start / 3_600 * 3_600
  for done, Degraded { participant, cause, seconds } in found {
    invariant has_replaced(old state, state, minute.call, minute.start, found[..done])

    labels = state.participants.get((minute.call, participant)) else panic("nobody is ever removed")
    group: Group = (hour, cause.name, labels.region, labels.client_version)
    state.tallies.insert((minute.call, minute.start, participant, cause.name), Tally {
      group,
      seconds,
    })

    add_to_total(edit state, group, seconds)
  }
}

fn add_to_total(edit state: State, group: Group, seconds: Int) {
  total = (state.totals.get(group) else 0) + seconds
  if total == 0 { state.totals.remove(group) } else { state.totals.put(group, total) }
}

// Also replaces the engineers' row for the minute.
fn replace_summaries(edit state: State, minute: Minute, found: Map<Text, Summary>) {
  // The minute's saved summaries are these and no others, and the engineers' row adds them up.
  claim every name: Text {
    identical(state.summaries.row((minute.call, minute.start, name)), found.get(name))
  }

  claim adds_up_relays(
    state.relay_faults.row((minute.start, minute.call))?.faults else Map(),
    found.values(),
  )

  _ = state.summaries.remove_range(:under((minute.call, Int(minute.start))))
  for participant, summary in found {
    invariant every name: Text {
      identical(
        state.summaries.row((minute.call, minute.start, name)),
        if _rest.has(name) { none } else { found.get(name) },
      )
    }

    state.summaries.insert((minute.call, minute.start, participant), summary)
  }

  key = (Int(minute.start), minute.call)
  faults = summaries.at_relays(found.values())
  if faults.is_empty() {
    state.relay_faults.remove(key)
  } else {
    state.relay_faults.put(key, RelayFaults { faults })
  }
}

spec fn has_episodes(state: State, minute: Minute, episodes: [Episode]) -> Bool {
  every key: (Text, Int, Int) {
    if key.0 == minute.call and key.1 == minute.start {
      state.episodes.row(key) == episodes.get(key.2)
    }
  }
}
