// The main job, on the real server: who is partnered with whom. Each other subject has a file of
// its own, and what they share is in src/test_helpers.
import tasks
import server/scenarios { kill, start, wait }
import ./test_helpers/scenes { admin, check_in, put_link, with_server }
import ./test_helpers/sites { triangle }

with scenarios

test "holders are joined through their gateways by the cheapest links, even after a crash" {
  with_server(() => {
    sites = triangle()
    sites.check_in_each(["o1", "p1", "p2", "r1"])
    kill()
    start([])
    expect sites.partners_of("o1") == ["p1 by oslo-paris"]
    expect sites.partners_of("p1") == ["o1 by oslo-paris", "p2", "r1 by paris-rome"]
    expect sites.partners_of("p2") == ["p1"]
    expect sites.partners_of("r1") == ["p1 by paris-rome"]
    expect check_in(sites.client("p1"), ["docs"]).json_at("folders.0.is_gateway") == "true"
    expect check_in(sites.client("p2"), ["docs"]).json_at("folders.0.is_gateway") == "false"
  })
}

test "a route crosses an office that doesn't hold the folder, without using its servers" {
  with_server(() => {
    sites = triangle()
    sites.check_in_each(["o1", "p1", "r1"])
    _ = check_in(sites.client("p1"), [])
    expect sites.partners_of("o1") == ["r1 by oslo-paris paris-rome"]
    expect sites.partners_of("r1") == ["o1 by paris-rome oslo-paris"]
    expect check_in(sites.client("o1"), ["docs"]).int_at("folders.0.partners.0.cost") == 30
  })
}

test "a silent gateway is replaced, and a removed one at once" {
  with_server(() => {
    sites = triangle()
    sites.check_in_each(["o1", "p1", "p2"])
    wait(14m)
    sites.check_in_each(["p2"])
    expect sites.partners_of("o1") == ["p1 by oslo-paris"]
    wait(2m)
    expect sites.partners_of("o1") == ["p2 by oslo-paris"]
    expect admin().delete("/servers/p2").status() == 204
    expect sites.partners_of("o1").is_empty()
  })
}

test "a link that's down is routed around until it's up again" {
  with_server(() => {
    sites = triangle()
    sites.check_in_each(["o1", "p1", "r1"])
    put_link("paris", "rome", 20, is_up: false)
    expect sites.partners_of("r1") == ["o1 by oslo-rome"]
    put_link("oslo", "rome", 100, is_up: false)
    expect sites.partners_of("r1").is_empty()
    put_link("paris", "rome", 20)
    expect sites.partners_of("r1") == ["p1 by paris-rome"]
  })
}

test "servers that check in at the same time are all recorded" {
  with_server(() => {
    sites = triangle()
    servers = ["o1", "p1", "p2", "r1"]
    _ = simulate(only: [], () => tasks.map_index(4, i => sites.partners_of(servers[i])))
    expect sites.partners_of("p1") == ["o1 by oslo-paris", "p2", "r1 by paris-rome"]
  })
}
