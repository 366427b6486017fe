// What the proof of `evidence_at` keeps track of.
part of evidence

spec fn are_sorted_out(
  lossy: [Carried],
  clean: [Carried],
  flows: [Flow],
  whereabouts: Whereabouts,
  second: Int,
) -> Bool {
  every link: Link {
    every name: Str {
      is_carried(name, link, lossy) == (any flow in flows {
        has_lossy(flow, name) and crosses(flow, link, whereabouts, second)
      })
        and is_carried(name, link, clean) == (any flow in flows {
          has_clean(flow, name) and crosses(flow, link, whereabouts, second)
        })
    }
  }
}
