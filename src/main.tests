// These tests run the real server on a simulated network, disk and clock.
import server/scenarios { Reply, TestClient, anonymous, as_user }

with scenarios

const everyone: List<Text> = ["reg-ida", "reg-joe", "ann", "bob", "cyd", "dee"]

fn token_of(name: Str) -> Text { "token-of-{name}-0123456789" }

fn tokens_setting(names: [Text]) -> Text {
  "TOKENS={names.map(name => "{name}:{token_of(name)}").join(",")}"
}

fn with_server(scene: fn()) {
  scenarios.run(main, settings: [tokens_setting(everyone)], scene)
}

fn caller(name: Str) -> TestClient {
  as_user(name).with_header("authorization", "Bearer {token_of(name)}")
}

// Returns an error's status and word, having checked that it holds nothing else.
fn refusal(reply: Reply) -> Text {
  expect reply.header("content-type") == "application/json"
  expect reply.body == "\{\"error\":\"{reply.text_at("error")}\"}"
  "{reply.status()} {reply.text_at("error")}"
}

// ## Callers and paths

test "a stranger gets 401 whatever they ask for" {
  with_server(() => {
    strangers = [
      anonymous(),
      anonymous().with_header("origin", "https://elsewhere.example"),
      anonymous().with_header("authorization", "Bearer"),
      anonymous().with_header("authorization", "Bearer short"),
      anonymous().with_header("authorization", token_of("ann")),
      anonymous().with_header("authorization", "Basic {token_of("ann")}"),
      caller("eve"),
    ]

    for stranger in strangers {
      for path in ["/banks/1", "/banks/01", "/nowhere", "/banks/../banks", "//banks"] {
        expect refusal(stranger.get(path)) == "401 unauthorized"
        expect refusal(stranger.post(path, "not json")) == "401 unauthorized"
      }
    }
  })
}

test "a path that doesn't exist gets 404 before its method is looked at" {
  with_server(() => {
    ids = ["0", "01", "-1", "+1", "1.0", "x", "1/", "/1", "../banks/1", "1%2F", "%ff", "1;x"]
    for path in ["/", "/nowhere", "/Banks/1", "/banks/"] + ids.map(id => "/banks/{id}") {
      expect refusal(caller("ann").get(path)) == "404 not_found"
      expect refusal(caller("ann").delete(path)) == "404 not_found"
    }
  })
}

test "a wrong method gets 405 before its record is looked for" {
  with_server(() => {
    for path in ["/banks/1", "/banks/99999999999999999999999"] {
      expect refusal(caller("ann").get(path)) == "404 not_found"
      for method in ["POST", "PUT", "PATCH", "DELETE", "OPTIONS", "BREW"] {
        reply = caller("ann").call(method, path, "")
        expect refusal(reply) == "405 method_not_allowed"
        expect reply.header("allow").contains("GET")
      }
    }
  })
}
