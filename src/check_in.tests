import server/scenarios { anonymous, day }
import ./test_helpers/scenes {
  add_folder, add_offices, add_server, admin, check_in, get_plan, with_server,
}
import ./test_helpers/sites { hq_and_branch }

with scenarios

test "only a server can check in" {
  with_server(() => {
    add_offices(["paris"])
    expect anonymous().post("/check-in", `{"folders":[]}`).status() == 401
    expect admin().post("/check-in", `{"folders":[]}`).status() == 403
    expect add_server("p1", "paris").post("/check-in", `{"folders":[]}`).status() == 200
    expect admin().get("/servers").is_time_near("items.0.checked_in_at", 0s)
  })
}

test "a folder that isn't registered is named in the reply, and a repeated one is refused" {
  with_server(() => {
    add_offices(["paris"])
    add_folder("docs")
    p1 = add_server("p1", "paris")
    expect check_in(p1, ["docs", "typo"]).json_at("unknown_folders") == `["typo"]`
    expect p1.post("/check-in", `{"folders":[{"name":"docs"},{"name":"docs"}]}`).status() == 400
  })
}

test "a folder can't be removed while a server holds it" {
  with_server(() => {
    add_offices(["paris"])
    for name in ["docs", "maps"] { add_folder(name) }
    p1 = add_server("p1", "paris")
    _ = check_in(p1, ["docs", "maps"])
    expect admin().delete("/folders/docs").status() == 409
    _ = check_in(p1, ["maps"])
    expect admin().delete("/folders/docs").status() == 204
    expect admin().delete("/folders/maps").status() == 409
    expect admin().delete("/servers/p1").status() == 204
    expect admin().delete("/folders/maps").status() == 204
    expect admin().get("/folders").int_at("items.size") == 0
  })
}

test "one bad entry gets a whole check-in refused, and nothing in it is recorded" {
  with_server(() => {
    sites = hq_and_branch(["h1"])
    (now, tomorrow) = ("\"{Clock.now()}\"", "\"{Clock.now() + day}\"")
    folders = each<Text>(
      `{"name":"docs"},{"name":"HR Docs"}`,
      `{"name":"docs","exchanges":[{"partner":"OLD-FS","succeeded_at":` + now + `}]}`,
      `{"name":"docs"},{"name":"maps","exchanges":[{"partner":"b1","failed_at":` + tomorrow + `}]}`,
    )

    reply = sites.client("h1").post("/check-in", `{"folders":[` + folders + `]}`)
    expect reply.status() == 400 and reply.contains("clock_ahead") == folders.contains("maps")
    expect get_plan().json_at("holders") == "[]"
    expect admin().get("/servers").json_at("items.0.checked_in_at") == "null"
  })
}
