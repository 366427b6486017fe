// The stored data, and the rules that it follows. Each change is synced to disk before its response
// is sent. The tables that keep growing are on disk, and not in memory.
import error
import server/saved_state { Tx }
import server/store { InMemory, OnDisk, Table }
import ./analysis_rule { tallied }
import ./episodes { Episode }
import ./names { Label }
import ./reach_rule
import ./reports { Report }
import ./summaries { Faults, names_nobody, Summary }

pub const max_participants = 100

// A call has a row once it has a report.
pub data Call { longest_interval: Size }

pub data Participant { region: Label, client_version: Label, reported_seconds: Int = 0 }

// What a client signs in with. Only its hash is kept.
pub data ClientKey { hash: Text, expires: Moment }
pub data KeyIndexes { hash: store.Index<Text>, expires: store.Due }

pub KeyIndexes is store.Indexes<(Text, Text), ClientKey> {
  fn add_keys(edit self, _id: (Text, Text), key: ClientKey) {
    @hash.add_unique(key.hash)
    @expires.add(key.expires)
  }
}

// A minute whose saved results may be behind its reports. `revision` goes up with each new report,
// and `due` is none while the minute has a job.
pub data Stale { revision: Int, due: Moment? }
pub data StaleIndexes { due: store.Due }

pub StaleIndexes is store.Indexes<(Text, Int), Stale> {
  fn add_keys(edit self, _id: (Text, Int), stale: Stale) { @due.add(stale.due) }
}

// An hour's first second, a cause, a region and a client version.
pub type Group = (Int, Text, Text, Text)

// One participant's degraded seconds in one minute, with one cause. The same seconds are also saved
// as a `Summary`, by place. Neither can be worked out from the other, since a second has exactly
// one cause, but counts for any number of places.
pub data Tally { group: Group, seconds: Int }

// The relays' part of one call's summaries, for one minute.
pub data RelayFaults { faults: Faults }

// A call and a minute that sort before all real ones, since no call's id is empty.
pub const before_first_call: (Text, Int) = ("", 0)

pub type State {
  pub calls: Table<Text, Call, OnDisk> = Table(),

  // By call and participant.
  pub participants: Table<(Text, Text), Participant, OnDisk> = Table(),
  pub keys: Table<(Text, Text), ClientKey, InMemory, KeyIndexes> = Table(),

  // By call, participant and first second. One participant's reports never overlap.
  pub reports: Table<(Text, Text, Int), Report, OnDisk> = Table(),

  // By call, first second, participant and relay, and the value is when it ends. An attachment is
  // cut at each whole minute, so that a minute's rows are next to each other.
  pub attachments: Table<(Text, Int, Text, Text), Int, OnDisk> = Table(),

  // By call and the minute's first second.
  pub stale: Table<(Text, Int), Stale, InMemory, StaleIndexes> = Table(),

  // By call, the minute's first second and position. An episode here ends with its minute.
  pub episodes: Table<(Text, Int, Int), Episode, OnDisk> = Table(),

  // By call, the minute's first second, participant and cause.
  pub tallies: Table<(Text, Int, Text, Text), Tally, OnDisk> = Table(),

  // The sum of each group's tallies, over all calls.
  pub totals: Table<Group, Int, OnDisk> = Table(),

  // By call, the minute's first second and participant, for those who were degraded in it.
  pub summaries: Table<(Text, Int, Text), Summary, OnDisk> = Table(),

  // By the minute's first second and call.
  pub relay_faults: Table<(Int, Text), RelayFaults, OnDisk> = Table(),

  // The last call and minute that src/backfill.stet has queued, or none once it has queued them
  // all.
  pub backfill_after: (Text, Int)? = before_first_call,

  // The version of the analysis that the saved results are from, or are being brought up to.
  pub analysis_version: Int = 0,
}

pub State is store.Tables

pub const database = saved_state.Database<State>.new()

// The id that a client's changes are made under. A name can't have a slash.
pub fn client_account(call: Str, participant: Str) -> Text { "client:{call}/{participant}" }

// The call and the participant whose key has this hash, if it's still good.
pub fn State.key_holder(self, hash: Str, now: Moment) -> (Text, Text)? {
  (holder, key) = try @keys.find(it => it.hash, hash)
  if now < key.expires { holder } else { none }
}

pub State is saved_state.Stored {
  keeps_jobs = true

  fn check_caller(self, user: saved_state.AppUser, now: Moment) {
    hash = user.key_hash else return
    if @key_holder(hash, now) is none { fail error.new(401, code: "key_revoked") }
  }

  // This runs after every change, whichever route or job made it. If a rule is broken, nothing is
  // saved.
  fn rules(before: State, after: State, edit tx: Tx) {
    // A new table won't compile until it's listed here. Give it a rule, or write `name: _`.
    State {
      calls: _,
      participants,
      keys: _,
      reports,
      attachments,
      stale: _,
      episodes: _,
      tallies,
      totals,
      summaries: _,
      relay_faults,
      backfill_after: _,
      analysis_version: _,
    } = after

    same_labels = participants.all_changes(before.participants, (_, earlier, later) => {
      was = earlier else return true
      later is some(now) and now.region == was.region and now.client_version == was.client_version
    })

    kept_same_labels =
      tx.keeps_rule("a participant keeps their region and client version", same_labels)
    proved require kept_same_labels

    only_added = reports.all_old_rows(before.reports, _ => false)
    kept_only_added = tx.keeps_rule("a report is never changed or removed", only_added)
    proved require kept_only_added

    own_reports = reports.all_changes(before.reports, ((call, participant, _), _, _) => {
      tx.user_id == client_account(call, participant)
    })

    kept_own_reports = tx.keeps_rule("a report comes from its own participant", own_reports)
    proved require kept_own_reports

    own_attachments = attachments.all_changes(before.attachments, ((_, _, _, relay), _, _) => {
      tx.user_id == "relay:{relay}"
    })

    kept_own_attachments = tx.keeps_rule("an attachment comes from its own relay", own_attachments)
    proved require kept_own_attachments

    within_minute = tallies.all_changes(before.tallies, ((call, minute, participant, _), _, _) => {
      tallies.all().under((call, minute, participant)).values().sum(tally => tally.seconds) <= 60
    })

    tx.guard_rule("a participant has at most 60 degraded seconds in a minute", within_minute)

    totals_add_up = tallies.totals_match(
      before.tallies,
      key: tally => copy tally.group,
      amount: tally => tally.seconds,
      totals: totals,
      totals_before: before.totals,
      total: seconds => seconds,
    )

    kept_totals_add_up =
      tx.keeps_rule("the engineers' totals are the sum of the calls' tallies", totals_add_up)
    proved require kept_totals_add_up

    anonymous = relay_faults.all_changes(before.relay_faults, (_, _, later) => {
      saved = later else return true
      saved.faults.all((place, fault) => names_nobody(place, fault))
    })

    tx.guard_rule("the relays' faults name no participant", anonymous)

    // These are proved for every route and job, and never run.
    if not tx.skips_proof {
      // The limit of 60 seconds again, in a form that a proof can follow.
      proved require every whose: (Text, Int, Text) {
        tallied(after, whose) <= 60 or tallied(after, whose) == tallied(before, whose)
      }

      // Late reports depend on these two.
      proved require reach_rule.keeps_longest(before, after)
      proved require reach_rule.marks_stale(before, after)
    }
  }
}
