// Two offices have a sound link, but only some of their servers can exchange over it.
import json
import server/scenarios
import ./scenes { with_server }
import ./sites { plan, Sites }

data ListedHolder is json.Json { server: Text, is_gateway: Bool }

fn gateways() -> List<Text> {
  holders = json.decode<List<ListedHolder>>(plan().json_at("holders"))
  holders.filter(it => it.is_gateway).map(it => it.server)
}

test "the one pair that works is found within 6 hours, and keeps the job" with scenarios {
  with_server(() => {
    working = each<(Text, Text)>(("h2", "b1"), ("h1", "b2"), ("h2", "b2"))
    var sites = Sites(["h1", "h2", "b1", "b2"])
    _ = sites.live(minutes: 120)
    for here in ["h1", "h2"] {
      for there in ["b1", "b2"] {
        if working.0 != here or working.1 != there {
          sites.failing += [(here, there), (there, here)]
        }
      }
    }

    _ = sites.live(minutes: 6 * 60)
    for _ in 0..24 {
      expect gateways() == [working.1, working.0] and plan().json_at("summary.cut_off") == "[]"
      expect sites.live(minutes: 60)
    }
  })
}
