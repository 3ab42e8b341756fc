import server/scenarios
import ./test_helpers/scenes { add_offices, add_server, admin, with_new_key, with_server }

with scenarios

// A key that's known gets 403 from an administrators' route, and one that isn't gets 401.
test "a key works until it's replaced or its server is removed" {
  with_server(() => {
    add_offices(["paris"])
    first = add_server("p1", "paris")
    expect first.get("/servers").status() == 403
    second = with_new_key("p1")
    expect first.get("/servers").status() == 401 and second.get("/servers").status() == 403
    expect admin().delete("/servers/p1").status() == 204
    expect second.get("/servers").status() == 401
    expect admin().post("/servers/p1/key", "").status() == 404
  })
}

test "a server keeps its key when it moves, and its office has to exist" {
  with_server(() => {
    add_offices(["paris", "rome"])
    server = add_server("p1", "paris")
    expect admin().put("/servers/p1", `{"office":"oslo"}`).status() == 409
    expect admin().delete("/offices/paris").status() == 409
    expect admin().put("/servers/p1", `{"office":"rome"}`).status() == 200
    expect admin().get("/servers").text_at("items.0.office") == "rome"
    expect server.get("/servers").status() == 403
    expect admin().delete("/offices/paris").status() == 204
  })
}

const preferred = `{"office":"paris","is_preferred_gateway":true}`

fn listed(field: Str) -> Text { admin().get("/servers").json_at("items.0.{field}") }

test "a server is a preferred gateway only if it was last saved as one" {
  with_server(() => {
    add_offices(["paris", "rome"])
    reply = admin().put("/servers/p1", preferred)
    expect reply.status() == 201 and reply.json_at("is_preferred_gateway") == "true"
    expect listed("is_preferred_gateway") == "true"

    again = admin().put(
      "/servers/p1",
      each(
        `{"office":"paris"}`,
        `{"office":"rome"}`,
        `{"office":"paris","is_preferred_gateway":null}`,
        `{"office":"paris","is_preferred_gateway":false}`,
      ),
    )

    expect again.status() == 200 and again.json_at("is_preferred_gateway") == "false"
    expect listed("is_preferred_gateway") == "false"
  })
}

test "a preference that isn't true, false or null gets 400, and nothing is saved" {
  with_server(() => {
    add_offices(["paris", "rome"])
    expect admin().put("/servers/p1", preferred).status() == 201
    value = each(`"yes"`, `"true"`, `""`, "1", "0", "[]", `{}`)
    body = `{"office":"rome","is_preferred_gateway":` + value + `}`
    for name in ["p1", "r1"] { expect admin().put("/servers/{name}", body).status() == 400 }
    expect admin().get("/servers").int_at("items.size") == 1
    expect listed("office") == `"paris"` and listed("is_preferred_gateway") == "true"
  })
}
