// These tests run the real server on a simulated network, disk and clock.
import server/scenarios { TestClient, anonymous, as_user, kill, start }

with scenarios

const admin_token = "a-long-token-for-the-tests"

fn with_server(scene: fn()) {
  scenarios.run(main, settings: ["ADMIN_TOKENS=ann:{admin_token}"], scene)
}

fn admin() -> TestClient {
  as_user("ann").with_header("authorization", "Bearer {admin_token}")
}

test "an administrator adds an office, and it survives a crash" {
  with_server(() => {
    expect anonymous().put("/offices/paris", `{}`).status() == 401
    expect admin().put("/offices/Paris", `{}`).status() == 404
    expect admin().put("/offices/paris", `{}`).status() == 201
    kill()
    start([])
    expect admin().put("/offices/paris", `{"description":"Head office"}`).status() == 200
  })
}
