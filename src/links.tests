import tasks
import server/scenarios
import ./test_helpers/scenes { add_offices, admin, summary, with_server }
import ./test_helpers/sites { hq_and_branch }

with scenarios

test "a link is listed with its hours, split at midnight" {
  with_server(() => {
    add_offices(["paris", "rome"])
    body = `{"offices":["paris","rome"],"cost":5,"hours":[{"days":["fri"],"from":20,"to":6}]}`
    expect admin().put("/links/night", body).status() == 201
    expect admin().get("/links").json_at("items.0.hours")
      == `[{"days":["fri"],"from":20,"to":24},{"days":["sat"],"from":0,"to":6}]`
  })
}

test "a link that makes no sense is refused" {
  with_server(() => {
    add_offices(["paris", "rome"])
    for body in [
      `{"offices":["paris","paris"],"cost":1}`,
      `{"offices":["paris"],"cost":1}`,
      `{"offices":["paris","rome"],"cost":0}`,
      `{"offices":["paris","rome"],"cost":1,"hours":[{"days":["mon"],"from":3,"to":3}]}`,
      `{"offices":["paris","rome"],"cost":1,"hours":[{"days":["mon"],"from":3,"to":25}]}`,
    ] {
      expect admin().put("/links/bad", body).status() == 400
    }

    expect admin().put("/links/bad", `{"offices":["paris","oslo"],"cost":1}`).status() == 409
    expect admin().get("/links").int_at("items.size") == 0
  })
}

test "when an office is linked and removed at the same time, only one of those happens" {
  with_server(() => {
    add_offices(["paris", "rome"])
    calls = [
      admin().new_request("PUT", "/links/a", `{"offices":["paris","rome"],"cost":1}`),
      admin().new_request("DELETE", "/offices/rome", ""),
    ]

    statuses = simulate(only: [], () => tasks.map_index(2, i => calls[i].send().status()))
    expect statuses == [201, 409] or statuses == [409, 204]
  })
}

test "a link with an empty list of hours is never open" {
  with_server(() => {
    var sites = hq_and_branch(["h1", "h2", "b1"])
    never_open = `{"offices":["hq","br"],"cost":10,"hours":[]}`
    expect admin().put("/links/hq-br", never_open).status() == 200
    sites.all_check_in()
    expect sites.partners_of("b1").is_empty()
    expect summary("cut_off") == `[{"office":"br","reason":"no_route"}]`
    expect summary("worst_delay_minutes") == "null"
  })
}
