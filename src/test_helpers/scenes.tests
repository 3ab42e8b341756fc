// Helpers for the tests that run the real server on a simulated network, disk and clock.
import json
import server/scenarios { Reply, TestClient, as_user }
import ../hours { Window }
import ../instructions { PartnerView }
import ../main
import ../names { Name }
import ../reports { Exchange, Exchanges, FolderReport }

const admin_token = "a-long-token-for-the-tests"

pub fn with_server(scene: fn()) {
  scenarios.run(main.main, settings: ["ADMIN_TOKENS=ann:{admin_token}"], scene)
}

pub fn admin() -> TestClient {
  as_user("ann").with_header("authorization", "Bearer {admin_token}")
}

pub fn add_offices(names: [Str]) {
  for name in names { expect admin().put("/offices/{name}", `{}`).status() == 201 }
}

// Saves a link that's always open, and is named as in "paris-rome".
pub fn put_link(a: Str, b: Str, cost: Int, is_up: Bool = true) {
  offices: List<Text> = [a, b]
  body = json.object().put("offices", offices).put("cost", cost).put("is_up", is_up).finish()
  expect admin().put("/links/{a}-{b}", body).status() is 200 | 201
}

pub fn put_timed_link(name: Str, offices: List<Text>, cost: Int, open: Window, is_up: Bool = true) {
  windows: List<Window> = [open]
  body = json.object()
    .put("offices", offices)
    .put("cost", cost)
    .put("hours", windows)
    .put("is_up", is_up)
  expect admin().put("/links/{name}", body.finish()).status() is 200 | 201
}

// Registers a file server, and returns a client that has its key.
pub fn add_server(name: Str, office: Str) -> TestClient {
  expect admin().put("/servers/{name}", json.object().put("office", office).finish()).status()
    == 201
  with_new_key(name)
}

pub fn with_new_key(name: Str) -> TestClient {
  key = admin().post("/servers/{name}/key", "").text_at("key")
  as_user(name).with_header("authorization", "Bearer {key}")
}

// Registers a folder whose deletions are remembered for 30 days.
pub fn add_folder(name: Str, target_minutes: Int? = none) {
  expect save_folder(name, days: 30, target_minutes).status() == 201
}

data FolderSettings is json.Json { deletions_remembered_days: Int, target_delay_minutes: Int? }

pub fn save_folder(name: Str, days: Int, target_minutes: Int?) -> Reply {
  settings = FolderSettings {
    deletions_remembered_days: days,
    target_delay_minutes: target_minutes,
  }

  admin().put("/folders/{name}", json.encode(settings))
}

// An attempt that has just failed.
pub fn failed(partner: Name, links: List<Name>) -> Exchange {
  Exchange { partner, links, failed_at: Clock.now() }
}

// An attempt that has just succeeded.
pub fn succeeded(partner: Name, links: List<Name>) -> Exchange {
  Exchange { partner, links, succeeded_at: Clock.now() }
}

// Sends a check-in, which may be refused.
pub fn send_reports(server: TestClient, folders: [FolderReport]) -> Reply {
  server.post("/check-in", json.object().put("folders", folders).finish())
}

// Checks in with these folders, and the same exchanges for each.
pub fn check_in(server: TestClient, folders: [Str], exchanges: List<Exchange> = []) -> Reply {
  listed = folders.map(name => FolderReport { name: Name(name), exchanges: Exchanges(exchanges) })
  reply = send_reports(server, listed)
  expect reply.status() == 200
  reply
}

// Checks in with one folder, and returns the partners for it.
pub fn report(
  server: TestClient,
  exchanges: List<Exchange> = [],
  folder: Str = "docs",
) -> List<Text> {
  partners(check_in(server, [folder], exchanges))
}

// The partners for a reply's first folder, in order, as in "p2 (send)" or "r1 by paris-rome".
pub fn partners(reply: Reply) -> List<Text> {
  listed = json.decode<List<PartnerView>>(reply.json_at("folders.0.partners"))
  listed
    .map(partner => {
      route = if partner.links.is_empty() { "" } else { " by {partner.links.join(" ")}" }
      direction = if partner.direction is :both { "" } else { " ({partner.direction})" }
      "{partner.server}{route}{direction}"
    })
    .sorted()
}

pub fn get_plan(folder: Str = "docs") -> Reply { admin().get("/folders/{folder}/plan") }

// The JSON at that path in the status.
pub fn status_at(path: Str) -> Text { admin().get("/status").json_at(path) }

// The JSON of a field in the summary of "docs", which its plan and the status have to agree on.
pub fn summary(field: Str) -> Text {
  shown = get_plan().json_at("summary.{field}")
  expect status_at("folders.0.{field}") == shown
  shown
}

pub data ListedHolder is json.Json { server: Text, status: Text, is_gateway: Bool, is_stuck: Bool }

// The names of the holders in the folder's plan that pass the test.
pub fn holders_where(passes: fn(ListedHolder) -> Bool, folder: Str = "docs") -> List<Text> {
  holders = json.decode<List<ListedHolder>>(get_plan(folder).json_at("holders"))
  holders.filter(passes).map(holder => holder.server)
}

pub fn gateways(folder: Str = "docs") -> List<Text> { holders_where(it => it.is_gateway, folder) }
