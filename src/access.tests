import system { FakeEnv }

test "a token can't be listed for two roles" with Env = FakeEnv {} {
  for role in ["SIGNALING", "RELAY", "SUPPORT", "ENGINEER"] {
    Env.vars["{role}_TOKENS"] = "one:a-token-for-tests-{role}"
  }

  expect Tokens.from_settings() succeeds
  Env.vars["ENGINEER_TOKENS"] = "eve:a-token-for-tests-SUPPORT"
  expect Tokens.from_settings() fails _
}
