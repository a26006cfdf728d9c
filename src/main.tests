// Starting and stopping. The other tests of the whole server are in scenes/, by topic.
import server/scenarios { checkpoint, send_sigterm, start }
import ./scenes/helpers { ask, change_site, outcome, with_server }

with scenarios

test "the server doesn't start without a key" {
  with_server(() => {
    since = checkpoint()
    send_sigterm()
    start(["SITE_KEY="])
    expect since.exit_codes() == [0, 2]
  })
}

test "the server doesn't start if a slip has removed the cautious fallback" {
  with_server(() => {
    (original, edited, field) = each(
      (`"wbgt": 31.5`, `"wbgt": 3.1`, "fallback.wbgt"),
      (`"wbgt": 31.5`, `"wbgt": 25.0`, "fallback.wbgt"),
      (`"coolest_credible_wbgt": 5.0`, `"coolest_credible_wbgt": 50.0`, "coolest_credible_wbgt"),
      (`"coolest_credible_wbgt": 5.0`, `"coolest_credible_wbgt": 31.6`, "coolest_credible_wbgt"),
    )
    since = checkpoint()
    change_site([(original, edited)])
    expect since.exit_codes() == [0, 2] and since.was_logged(field)
  })
}

test "the server starts with a fallback that's only just hot enough" {
  with_server(() => {
    change_site([
      each(
        (`"wbgt": 31.5`, `"wbgt": 25.1`),
        (`"coolest_credible_wbgt": 5.0`, `"coolest_credible_wbgt": 31.5`),
      ),
    ])
    expect outcome(ask("deck", "rebar", "00:00:00 rest")) == "advice"
  })
}

test "the server only starts if the limit is above every row, and no lower than the fallback" {
  with_server(() => {
    (fallback, limit, should_start) = each(
      ("31.5", "32.5", false),
      ("31.5", "32.6", true),
      ("34.0", "33.9", false),
      ("34.0", "34.0", true),
      ("31.5", `"hot"`, false),
    )
    since = checkpoint()
    change_site([(`"wbgt": 31.5`, "\"wbgt\": {fallback}"), ("45.0", limit)])
    if should_start {
      expect outcome(ask("deck", "rebar", "00:00:00 rest")) == "advice"
    } else {
      expect since.exit_codes() == [0, 2] and since.was_logged("hottest_credible_wbgt")
    }
  })
}

test "SIGTERM stops the server cleanly" {
  with_server(() => {
    since = checkpoint()
    send_sigterm()
    expect since.exit_codes() == [0]
  })
}
