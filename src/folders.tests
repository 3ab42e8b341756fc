import server/scenarios { Reply, kill, start }
import ./test_helpers/scenes { admin, with_server }

with scenarios

fn put_target(target_json: Str) -> Reply {
  admin().put(
    "/folders/docs",
    `{"deletions_remembered_days":60,"target_delay_minutes":` + target_json + `}`,
  )
}

fn listed() -> Text { admin().get("/folders").json_at("items") }

const with_target = `{"name":"docs","deletions_remembered_days":60,"target_delay_minutes":60}`
const without_target = `{"name":"docs","deletions_remembered_days":60}`

test "a target outlasts a restart, and is removed by leaving it out or by null" {
  with_server(() => {
    expect put_target("60").body == with_target
    kill()
    start([])
    expect listed() == "[{with_target}]"

    body = each(
      `{"deletions_remembered_days":60}`,
      `{"deletions_remembered_days":60,"target_delay_minutes":null}`,
    )

    expect admin().put("/folders/docs", body).body == without_target
    expect listed() == "[{without_target}]"
  })
}

test "a target is a whole number of minutes from 30 to 525,600, and any other saves nothing" {
  with_server(() => {
    for minutes in [30, 525_600, 60] {
      expect put_target("{minutes}").int_at("target_delay_minutes") == minutes
    }

    for bad in ["29", "525601", "60.5", `"soon"`, `"90"`, "0", "-60", "true", "[90]"] {
      expect put_target(bad).status() == 400
    }

    expect listed() == "[{with_target}]"
  })
}
