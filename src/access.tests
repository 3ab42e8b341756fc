import server/access_test { Customer }
import server/request_search
import server/scenarios { anonymous, served_routes }
import ./test_helpers/scenes {
  add_folder, add_offices, add_server, admin, check_in, put_link, with_server,
}

with scenarios

// This finds the routes by itself, so it covers any that are added.
test "a server may only check in, and a stranger may only ask if the service is up" {
  with_server(() => {
    add_offices(["paris"])
    server = add_server("ann", "paris")  // It has the administrator's name.
    routes = served_routes()
    expect routes.size >= 18
    for (method, pattern) in routes {
      if pattern == "/healthz" { continue }
      path = pattern.replace(":name", "ann")
      expect anonymous().call(method, path, "").status() == 401
      if pattern != "/check-in" { expect server.call(method, path, "").status() == 403 }
    }
  })
}

// This finds the routes by itself too.
test "saving anything under a bad name gets 400, with the rule for names" {
  with_server(() => {
    add_offices(["paris", "rome"])
    bodies = Map.of_pairs([
      ("/offices", `{}`),
      ("/links", `{"offices":["paris","rome"],"cost":1}`),
      ("/servers", `{"office":"paris"}`),
      ("/folders", `{"deletions_remembered_days":30}`),
    ])

    for (method, pattern) in served_routes() {
      if method != "PUT" { continue }
      list = pattern.trim_suffix("/:name")
      (body, before) = (bodies.get(list) else panic("give it a sound body"), admin().get(list).body)
      for name in ["FS01", ".hidden", "a%20b", "%C3%A9", "a".repeat(65)] {
        reply = admin().put("{list}/{name}", body)
        expect reply.status() == 400 and reply.text_at("error") == "bad_name"
        expect reply.text_at("message")
          == "A name must be 1 to 64 of a-z, 0-9, '-', '_' and '.', and not begin with '.'."
        expect admin().delete("{list}/{name}").status() == 404
      }

      expect admin().get(list).body == before
      expect admin().put("{list}/fs01", body).status() == 201
    }
  })
}

fn set_up(name: Str) -> Customer {
  (here, there) = ("{name}-here", "{name}-there")
  add_offices([here, there])
  put_link(here, there, 1)
  add_folder(name)
  servers = [add_server("{name}-1", here), add_server("{name}-2", there)]

  // The first holder is isolated at once, so that the search can reach a restart.
  exchanges = `[{"partner":"gone","succeeded_at":"2020-01-01T00:00:00Z"}]`
  _ = servers[0].post(
    "/check-in",
    `{"folders":[{"name":"` + name + `","exchanges":` + exchanges + `}]}`,
  )
  expect admin().post("/folders/{name}/restart", `{"server":"` + name + `-1"}`).status() == 204
  for server in servers { _ = check_in(server, [name]) }
  Customer { people: [admin()] + servers }
}

// This sends generated requests, moves the clock and restarts the server.
test "no sequence of requests breaks a rule or causes a panic" (seed: request_search.Seed) {
  request_search.run(with_server, seed, set_up)
}
