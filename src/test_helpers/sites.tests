// The offices hq and br on the real server, with one link that's always open. Servers whose names
// begin with "h" are in hq. They check in every 5 minutes, and exchange with their partners
// every 15.
import json
import server/scenarios { TestClient, wait }
import ../instructions { PartnerView }
import ../names { Name }
import ../reports { Exchange }
import ./scenes { add_offices, add_server, admin, check_in, put_link }

data Machine {
  client: TestClient,
  exchanges: Map<Text, Exchange> = Map(),
  partners: List<PartnerView> = [],
}

// `failing` has each server and partner whose attempts fail.
pub data Sites { machines: Map<Text, Machine> = Map(), failing: List<(Text, Text)> = [] }

// "docs" has a target of 60 minutes.
pub fn Sites.new(servers: [Str]) -> Sites {
  add_offices(["hq", "br"])
  put_link("hq", "br", 10)
  settings = `{"deletions_remembered_days":30,"target_delay_minutes":60}`
  expect admin().put("/folders/docs", settings).status() == 201
  var sites = Sites {}
  for name in servers {
    office = if name.starts_with("h") { "hq" } else { "br" }
    sites.machines[name] = Machine { client: add_server(name, office) }
  }

  for _ in 0..2 { sites.all_check_in() }
  sites
}

fn Sites.all_check_in(edit self) {
  for _, edit machine in @machines {
    reply = check_in(machine.client, ["docs"], machine.exchanges.values())
    machine.partners = json.decode<List<PartnerView>>(reply.json_at("folders.0.partners"))
  }
}

// The attempts are made at that time, and then reported. Returns whether one crossed the link.
fn Sites.live_a_quarter(edit self, at: Moment) -> Bool {
  var has_crossed = false
  for name, edit machine in @machines {
    for PartnerView { server, links, .. } in machine.partners {
      edit exchange = machine.exchanges.get_or_insert(server, Exchange { partner: Name(server) })
      exchange.links = links.map(link => Name(link))
      if @failing.has((name, server)) {
        exchange.failed_at = at
      } else {
        exchange.succeeded_at = at
        has_crossed = has_crossed or not links.is_empty()
      }
    }
  }

  for _ in 0..3 {
    wait(5m)
    @all_check_in()
  }

  has_crossed
}

// Returns whether changes crossed the link. Attempts end 2 minutes into each quarter of an hour.
pub fn Sites.live(edit self, minutes: Int) -> Bool {
  var has_crossed = false
  for _ in 0..minutes / 15 {
    if @live_a_quarter(Moment.from_seconds(Clock.now().seconds() / 900 * 900) + 2m) {
      has_crossed = true
    }
  }

  has_crossed
}
