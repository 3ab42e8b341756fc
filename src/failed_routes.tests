import ./failures { Outcomes }
import ./recording
import ./reports { Exchange, Exchanges, FolderReport }
import ./state { Server }
import ./test_helpers/opening_hours { daily }

const midnight = Moment.epoch() + 24h * 1_000
const nights = daily(20, 6)

// Both links failed at 05:00, and are as they were saved before routes were recorded.
fn old_state() -> State {
  var state = State {}
  state.servers.put("h1", Server { office: "hq" })
  outcomes = Outcomes { failed_at: midnight + 5h }
  for (name, open) in [("always", hours.all_week), ("night", nights)] {
    link = Link { offices: ("hq", "rome"), cost: 1, hours: open, is_up: true, outcomes }
    state.links.put(name, link)
  }

  state
}

fn report_failure(edit state: State, links: List<Name>, at: Moment) {
  exchanges = Exchanges([Exchange { partner: "r1", links, failed_at: at }])
  recording.record(edit state, "h1", [FolderReport { name: "docs", exchanges }], at)
}

fn failing_at_noon(state: State) -> List<Text> {
  var judge = Judge.new(state, midnight + 12h)
  state.links.all().to_list().filter(((_, link)) => judge.is_failing(link)).map(((name, _)) => name)
}

test "an old failure goes by the link's own hours, until its route is reported again" {
  var state = old_state()
  expect failing_at_noon(state) == ["night"]
  report_failure(edit state, ["always", "night"], midnight + 5h)
  expect failing_at_noon(state) == ["always", "night"]
}

test "a route is stored once, with only its known links, and only while a link refers to it" {
  var state = old_state()
  for minute in 0..3 {
    report_failure(edit state, ["night", "gone", "always", "night"], midnight + 5h + 1m * minute)
    expect state.failed_routes.all().values() == [["night", "always"]]
  }
}
