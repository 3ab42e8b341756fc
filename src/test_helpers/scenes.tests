// Helpers for the tests that run the real server on a simulated network, disk and clock.
import json
import server/scenarios { Reply, TestClient, as_user }
import ../instructions { PartnerView }
import ../main

const admin_token = "a-long-token-for-the-tests"

pub fn with_server(scene: fn()) {
  scenarios.run(main.main, settings: ["ADMIN_TOKENS=ann:{admin_token}"], scene)
}

pub fn admin() -> TestClient {
  as_user("ann").with_header("authorization", "Bearer {admin_token}")
}

pub fn add_offices(names: [Str]) {
  for name in names { expect admin().put("/offices/{name}", `{}`).status() == 201 }
}

// Saves a link that's always open, and is named as in "paris-rome".
pub fn put_link(a: Str, b: Str, cost: Int, is_up: Bool = true) {
  offices: List<Text> = [a, b]
  body = json.object().put("offices", offices).put("cost", cost).put("is_up", is_up).finish()
  expect admin().put("/links/{a}-{b}", body).status() is 200 | 201
}

// Registers a file server, and returns a client that has its key.
pub fn add_server(name: Str, office: Str) -> TestClient {
  expect admin().put("/servers/{name}", json.object().put("office", office).finish()).status()
    == 201
  with_new_key(name)
}

pub fn with_new_key(name: Str) -> TestClient {
  key = admin().post("/servers/{name}/key", "").text_at("key")
  as_user(name).with_header("authorization", "Bearer {key}")
}

// Registers a folder whose deletions are remembered for 30 days.
pub fn add_folder(name: Str) {
  expect admin().put("/folders/{name}", `{"deletions_remembered_days":30}`).status() == 201
}

// Checks in with these folders, and no exchanges.
pub fn check_in(server: TestClient, folders: [Str]) -> Reply {
  reports = folders.map(name => json.object().put("name", name).finish())
  reply = server.post("/check-in", `{"folders":[` + reports.join(",") + `]}`)
  expect reply.status() == 200
  reply
}

// The partners for a reply's first folder, in order, as in "p2 (send)" or "r1 by paris-rome".
pub fn partners(reply: Reply) -> List<Text> {
  listed = json.decode<List<PartnerView>>(reply.json_at("folders.0.partners"))
  listed
    .map(partner => {
      route = if partner.links.is_empty() { "" } else { " by {partner.links.join(" ")}" }
      direction = if partner.direction is :both { "" } else { " ({partner.direction})" }
      "{partner.server}{route}{direction}"
    })
    .sorted()
}
