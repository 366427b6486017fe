test "both directions between two relays are one pair, whose names are sorted" {
  for (from, to) in [("nyc", "fra"), ("fra", "nyc")] {
    expect json.encode(NamedLink.relay_link(Between { from, to }).place())
      == `{"kind":"relay_pair","relays":["fra","nyc"]}`
  }
}
