// Stories of a server that stays away too long, told to the real server.
import tasks
import server/scenarios { day, kill, move_clock, start, wait }
import ./test_helpers/scenes { admin, check_in, with_server }
import ./test_helpers/sites { triangle_without_p1_for }

with scenarios

test "a server that's back just in time is a source again" {
  with_server(() => {
    sites = triangle_without_p1_for(day * 30 - 1m)
    expect sites.status_of("p1") == "healthy"
    expect sites.partners_of("o1") == ["p1 by oslo-paris"]
  })
}

test "a server that was away too long only receives" {
  with_server(() => {
    sites = triangle_without_p1_for(day * 30 + 1m)
    expect sites.status_of("p1") == "isolated"
    expect sites.partners_of("p1") == ["p2 (receive)"]
    expect sites.partners_of("p2") == ["o1 by oslo-paris", "p1 (send)", "r1 by paris-rome"]

    _ = check_in(sites.client("p2"), [])
    expect sites.partners_of("p1") == ["o1 by oslo-paris (receive)"]
    expect sites.partners_of("o1") == ["p1 by oslo-paris (send)", "r1 by oslo-paris paris-rome"]
  })
}

test "a list of partners runs out when one of them would have been away too long" {
  with_server(() => {
    var sites = triangle_without_p1_for(day * 30 - 2m)
    expect sites.check_in("o1").is_time_near("folders.0.valid_until", 15m)
    sites.check_in_each(["p1"])
    expect sites.check_in("o1").is_time_near("folders.0.valid_until", 2m)
    sites.all_exchange(["o1", "p1"])
    expect sites.check_in("o1").is_time_near("folders.0.valid_until", 15m)
  })
}

test "nothing but a rebuild ends an isolation" {
  with_server(() => {
    var sites = triangle_without_p1_for(day * 31)
    expect sites.status_of("p1") == "isolated"

    _ = check_in(sites.client("p1"), [])
    expect sites.status_of("p1") == "isolated"

    expect admin().put("/folders/docs", `{"deletions_remembered_days":90}`).status() == 200
    kill()
    start([])
    move_clock(day * -20)
    expect sites.status_of("p1") == "isolated"

    expect admin().delete("/servers/p1").status() == 204
    sites.add("p1", "rome")
    expect sites.status_of("p1") == "isolated"
  })
}

test "a longer memory doesn't excuse an absence that nobody had noticed" {
  with_server(() => {
    sites = triangle_without_p1_for(day * 29)
    wait(day * 2)
    expect admin().put("/folders/docs", `{"deletions_remembered_days":90}`).status() == 200
    expect sites.status_of("p1") == "isolated"
  })
}

// This runs many times, with a crash, a power loss or a disk fault at each write in turn.
test "whatever fails, a server that comes back too late is isolated" {
  with_server(() => {
    sites = triangle_without_p1_for(day * 29)
    wait(day * 2)
    _ = simulate(() => sites.client("p1").post("/check-in", `{"folders":[{"name":"docs"}]}`))
    sites.check_in_each(["p2"])
    expect sites.partners_of("p1") == ["p2 (receive)"]
  })
}

test "when a late server checks in as the memory is lengthened, it's isolated either way" {
  with_server(() => {
    sites = triangle_without_p1_for(day * 29)
    wait(day * 2)
    calls = [
      sites.client("p1").new_request("POST", "/check-in", `{"folders":[{"name":"docs"}]}`),
      admin().new_request("PUT", "/folders/docs", `{"deletions_remembered_days":90}`),
    ]

    expect simulate(only: [], () => tasks.map_index(2, i => calls[i].send().status())) == [200, 200]
    expect sites.status_of("p1") == "isolated"
  })
}
