import server/scenarios { anonymous, kill, start }
import ./test_helpers/scenes { add_offices, admin, put_link, with_server }

with scenarios

test "an administrator adds an office, and it survives a crash" {
  with_server(() => {
    expect anonymous().put("/offices/paris", `{}`).status() == 401
    expect admin().put("/offices/Paris", `{}`).status() == 400
    expect admin().put("/offices/paris", `{}`).status() == 201
    kill()
    start([])
    expect admin().put("/offices/paris", `{"description":"Head office"}`).status() == 200
  })
}

test "offices are listed in pages" {
  with_server(() => {
    add_offices(["rome", "paris", "oslo"])
    first = admin().get("/offices?limit=2")
    expect first.text_at("items.0.name") == "oslo" and first.int_at("items.size") == 2
    second = admin().get("/offices?from={first.text_at("next")}")
    expect second.body == `{"items":[{"name":"rome","description":""}],"next":null}`
  })
}

test "an office can't be removed while it has links" {
  with_server(() => {
    add_offices(["paris", "rome"])
    put_link("paris", "rome", 1)
    for name in ["paris", "rome"] { expect admin().delete("/offices/{name}").status() == 409 }
    expect admin().delete("/links/paris-rome").status() == 204
    expect admin().delete("/offices/rome").status() == 204
    expect admin().delete("/offices/rome").status() == 404
  })
}
