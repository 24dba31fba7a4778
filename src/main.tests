// The API, a request at a time. The cases in examples.jsonl are among these.
import json
import runtime
import server/scenarios { anonymous, kill, send_sigterm, set_disk_fault, start, wait }
import ./client {
  balances, bank_body, caller, create, everyone, open_market, pass_body, permit_body, refusal,
  reservation_body, sale_body, survey_body, token_of, tokens_setting, with_server,
}

with scenarios

// ## Callers and paths

test "a stranger gets 401 whatever they ask for" {
  with_server(() => {
    strangers = [
      anonymous(),
      anonymous().with_header("origin", "https://elsewhere.example"),
      anonymous().with_header("authorization", "Bearer"),
      anonymous().with_header("authorization", "Bearer short"),
      anonymous().with_header("authorization", token_of("ann")),
      anonymous().with_header("authorization", "Basic {token_of("ann")}"),
      caller("eve"),
    ]

    for stranger in strangers {
      for path in ["/banks/1", "/banks/01", "/nowhere", "/banks/../banks", "//banks"] {
        expect refusal(stranger.get(path)) == "401 unauthorized"
        expect refusal(stranger.post(path, "not json")) == "401 unauthorized"
      }
    }
  })
}

test "the name that it's called by changes no answer" {
  with_server(() => {
    host = each("registry.example.com", "registry.example.com:8443", "registry:8443")
    expect caller("ann").with_header("host", host).get("/banks").status() == 200
    for stranger in [anonymous(), caller("eve")] {
      expect refusal(stranger.with_header("host", host).get("/banks")) == "401 unauthorized"
    }
  })
}

test "a write from another site's page with a cookie is refused, unless no form could send it" {
  (name, value) = each(("origin", "https://elsewhere.example"), ("sec-fetch-site", "cross-site"))
  with_server(() => {
    elsewhere = caller("reg-ida").with_header(name, value)
    with_cookie = elsewhere.with_header("cookie", "a=b")
    expect refusal(with_cookie.post("/banks", bank_body("b1"), :text)) == "401 unauthorized"
    expect with_cookie.post("/banks", bank_body("b1")).status() == 201
    expect elsewhere.post("/banks", bank_body("b2"), :text).status() == 201
  })
}

test "a path that doesn't exist gets 404 before its method is looked at" {
  with_server(() => {
    ids = ["0", "01", "-1", "+1", "1.0", "x", "1/", "/1", "../banks/1", "1%2F", "%ff", "1;x"]
    for path in ["/", "/nowhere", "/Banks/1", "/banks/"] + ids.map(id => "/banks/{id}") {
      expect refusal(caller("ann").get(path)) == "404 not_found"
      expect refusal(caller("ann").delete(path)) == "404 not_found"
    }
  })
}

test "a wrong method gets 405 before its record is looked for" {
  with_server(() => {
    for path in ["/banks/1", "/banks/99999999999999999999999"] {
      expect refusal(caller("ann").get(path)) == "404 not_found"
      for method in ["POST", "PUT", "PATCH", "DELETE", "OPTIONS", "BREW"] {
        reply = caller("ann").call(method, path, "")
        expect refusal(reply) == "405 method_not_allowed"
        expect reply.header("allow").contains("GET")
      }
    }
  })
}

test "a failure that the spec doesn't list still has a word" {
  with_server(() => {
    expect refusal(caller("ann").get("/banks/{"9".repeat(5000)}")) == "414 malformed"
    expect refusal(caller("ann").call("OPTIONS", "*", "")) == "404 not_found"

    set_disk_fault(:full)
    expect refusal(caller("reg-ida").post("/banks", bank_body("b1"))) == "507 storage_full"
    set_disk_fault(:ok)
    expect caller("reg-ida").post("/banks", bank_body("b1")).int_at("id") == 1
  })
}

// test/memory.py fills the real program's memory, and freezes banks.
test "a lack of memory refuses only a write that would be saved, and uses up no ref and no id" {
  with_server(() => {
    ann = caller("ann")
    open_market()
    first = ann.post("/sales", sale_body("s1", 100))

    runtime.simulate_memory_shortage(true)
    again = ann.post("/sales", sale_body("s1", 100))
    expect again.status() == 200 and again.body == first.body
    expect refusal(ann.post("/sales", sale_body("s2", 51))) == "409 insufficient_credits"
    expect refusal(ann.post("/sales", sale_body("s2", 49))) == "507 storage_full"

    runtime.simulate_memory_shortage(false)
    expect ann.post("/sales", sale_body("s2", 50)).int_at("id") == 2
  })
}

// ## Banks and refs

test "a regulator registers a bank, which everyone sees" {
  with_server(() => {
    made = caller("reg-ida").post("/banks", bank_body("b1"))
    expect made.status() == 201 and made.header("content-type") == "application/json"
    expect made.body
      == `{"id":1,"ref":"b1","by":"reg-ida","at":"2027-03-01T09:00:00Z",`
        + `"name":"Heron Marsh","sponsor":"ann","watershed":"02060006","total":1001,"milestones":[`
        + `{"name":"Easement","percent":15},{"name":"Planting","percent":35},`
        + `{"name":"Year five","percent":50}],`
        + `"status":"active","passed":0,"released":0,"available":0,"reserved":0,"frozen":0,"sold":0}`

    for name in everyone { expect caller(name).get("/banks/1").body == made.body }
    expect refusal(caller("ann").get("/banks/2")) == "404 not_found"
  })
}

test "a bank is refused in the spec's order, and a refusal uses up no ref and no id" {
  with_server(() => {
    (ida, ann) = (caller("reg-ida"), caller("ann"))
    expect refusal(ann.post("/banks", "x".repeat(65_537))) == "413 too_large"
    expect refusal(ann.put("/banks", "x".repeat(65_537))) == "405 method_not_allowed"
    expect refusal(ann.post("/banks", "")) == "400 bad_json"
    expect refusal(ann.post("/banks", `{"ref":5}`)) == "400 missing_field"
    expect refusal(ann.post("/banks", bank_body("b 1"))) == "400 invalid_field"
    expect refusal(ann.post("/banks", bank_body("b1", sponsor: "eve"))) == "403 forbidden"
    for sponsor in ["eve", "reg-joe", "Ann", "ann ", "e".repeat(60_000)] {
      expect refusal(ida.post("/banks", bank_body("b1", sponsor))) == "422 unknown_party"
    }

    // The body may fill its limit, and its content type is ignored.
    expect ida.post("/banks", bank_body("b1").pad_end(65_536), :form).int_at("id") == 1
    expect refusal(ida.post("/banks", bank_body("b1", sponsor: "eve"))) == "409 ref_conflict"
  })
}

test "a ref belongs to its caller, and answers only for the same write" {
  with_server(() => {
    ida = caller("reg-ida")
    first = ida.post("/banks", bank_body("b1"))
    wait(5s)
    again = ida.post("/banks", json.normalize(bank_body("b1")))
    expect again.status() == 200 and again.body == first.body
    expect refusal(ida.post("/banks", bank_body("b1", total: 1002))) == "409 ref_conflict"
    expect ida.post("/banks", bank_body("B1")).int_at("id") == 2
    expect caller("reg-joe").post("/banks", bank_body("b1")).int_at("id") == 3
  })
}

test "an idempotency-key header means nothing" {
  with_server(() => {
    ida = caller("reg-ida").with_header("idempotency-key", "k")
    expect ["b1", "b1", "b2"].map(ref => ida.post("/banks", bank_body(ref)).status())
      == [201, 200, 201]
  })
}

test "a bank and its ref stay when its sponsor leaves TOKENS" {
  with_server(() => {
    first = caller("reg-ida").post("/banks", bank_body("b1"))
    kill()
    start([tokens_setting(["reg-ida"])])
    again = caller("reg-ida").post("/banks", bank_body("b1"))
    expect again.status() == 200 and again.body == first.body
    expect refusal(caller("reg-ida").post("/banks", bank_body("b2"))) == "422 unknown_party"
    expect refusal(caller("ann").get("/banks/1")) == "401 unauthorized"
  })
}

// ## Surveys

test "any regulator's surveys release, freeze and unfreeze a bank's credits" {
  with_server(() => {
    joe = caller("reg-joe")
    create("reg-ida", "/banks", bank_body("b1"))
    passed = joe.post("/banks/1/surveys", pass_body("v1", 1))
    expect passed.status() == 201
    expect passed.body
      == `{"id":1,"ref":"v1","by":"reg-joe","at":"2027-03-01T09:00:00Z",`
        + `"result":"pass","milestone":1,"note":"","bank":1,"units":150}`
    expect balances(1) == "active passed=1 released=150 available=150 reserved=0 frozen=0 sold=0"

    failed = joe.post("/banks/1/surveys", `{"ref":"v2","result":"fail","note":"Dry"}`)
    expect failed.body
      == `{"id":2,"ref":"v2","by":"reg-joe","at":"2027-03-01T09:00:00Z",`
        + `"result":"fail","note":"Dry","bank":1,"units":150}`
    expect balances(1) == "frozen passed=1 released=150 available=0 reserved=0 frozen=150 sold=0"

    expect refusal(joe.post("/banks/1/surveys", pass_body("v3", 2))) == "409 frozen"
    expect joe.post("/banks/1/surveys", survey_body("v3", "clear")).int_at("id") == 3
    expect balances(1) == "active passed=1 released=150 available=150 reserved=0 frozen=0 sold=0"

    // Each bank numbers its own surveys.
    create("reg-ida", "/banks", bank_body("b2"))
    expect joe.post("/banks/2/surveys", survey_body("v4", "fail")).int_at("id") == 1
  })
}

test "a clear passes no milestone, so the next pass can't skip one" {
  with_server(() => {
    (ida, path) = (caller("reg-ida"), "/banks/1/surveys")
    open_market()
    for i, result in ["fail", "clear", "fail", "clear"] {
      create("reg-ida", path, survey_body("v{i + 2}", result))
    }

    expect refusal(ida.post(path, pass_body("v6", 3))) == "409 wrong_milestone"
    passed = ida.post(path, pass_body("v6", 2))
    expect passed.status() == 201
    expect ["id", "bank", "milestone", "units"].map(name => passed.int_at(name)) == [6, 1, 2, 350]
  })
}

test "a survey is refused in the spec's order" {
  with_server(() => {
    (ida, ann) = (caller("reg-ida"), caller("ann"))
    create("reg-ida", "/banks", bank_body("b1"))
    expect refusal(ann.post("/banks/01/surveys", "")) == "404 not_found"
    for path in ["/banks/2/surveys", "/banks/99999999999999999999999/surveys"] {
      expect refusal(ann.post(path, pass_body("v1", 21))) == "400 invalid_field"
      expect refusal(ann.post(path, pass_body("v1", 2))) == "404 not_found"
    }

    expect refusal(ann.post("/banks/1/surveys", pass_body("v1", 2))) == "403 forbidden"
    expect refusal(ida.post("/banks/1/surveys", pass_body("b1", 2))) == "409 ref_conflict"
    expect refusal(ida.post("/banks/1/surveys", pass_body("v1", 2))) == "409 wrong_milestone"
    expect refusal(ida.post("/banks/1/surveys", survey_body("v1", "clear"))) == "409 not_frozen"
  })
}

test "a survey's repeat has the same bank and values, with defaults filled in" {
  with_server(() => {
    ida = caller("reg-ida")
    for ref in ["b1", "b2"] { create("reg-ida", "/banks", bank_body(ref)) }
    create("reg-joe", "/banks/2/surveys", survey_body("v1", "fail"))
    first = ida.post("/banks/1/surveys", survey_body("v1", "fail"))
    create("reg-ida", "/banks/1/surveys", survey_body("v2", "clear"))

    again = ida.post("/banks/1/surveys?x=1", `{"note":"","result":"fail","ref":"v1"}`)
    expect again.status() == 200 and again.body == first.body
    expect balances(1).starts_with("active")
    expect refusal(ida.post("/banks/2/surveys", survey_body("v1", "fail"))) == "409 ref_conflict"
    expect refusal(ida.post("/banks/1/surveys", `{"ref":"v1","result":"fail","note":" "}`))
      == "409 ref_conflict"
    expect refusal(ida.post("/banks", bank_body("v1"))) == "409 ref_conflict"

    // A bank's repeat shows it as it now stands.
    expect ida.post("/banks", bank_body("b2")).text_at("status") == "frozen"
  })
}

// ## Permits

test "a permit is seen by regulators, its holder and its sellers" {
  with_server(() => {
    made = caller("reg-ida").post("/permits", permit_body("p1", sellers: ["cyd", "ann"]))
    expect made.status() == 201
    expect made.body
      == `{"id":1,"ref":"p1","by":"reg-ida","at":"2027-03-01T09:00:00Z",`
        + `"holder":"bob","watershed":"020600060101","required":400,"sellers":["cyd","ann"],`
        + `"covered":0,"reserved":0}`

    for name in ["reg-ida", "reg-joe", "ann", "bob", "cyd"] {
      expect caller(name).get("/permits/1").body == made.body
    }

    expect refusal(caller("dee").get("/permits/1")) == "403 forbidden"
    expect refusal(caller("dee").get("/permits/2")) == "404 not_found"
  })
}

test "a permit names only parties, and its repeat lists them in the same order" {
  with_server(() => {
    ida = caller("reg-ida")
    expect refusal(caller("bob").post("/permits", permit_body("p1", holder: "eve")))
      == "403 forbidden"
    for name in ["eve", "reg-ida"] {
      expect refusal(ida.post("/permits", permit_body("p1", holder: name))) == "422 unknown_party"
      expect refusal(ida.post("/permits", permit_body("p1", sellers: ["ann", name])))
        == "422 unknown_party"
    }

    expect ida.post("/permits", permit_body("p1", sellers: ["ann", "bob"])).int_at("id") == 1
    expect ida.post("/permits", permit_body("p1", sellers: ["ann", "bob"])).status() == 200
    expect refusal(ida.post("/permits", permit_body("p1", sellers: ["bob", "ann"])))
      == "409 ref_conflict"
    expect refusal(ida.post("/permits", permit_body("p1", holder: "eve"))) == "409 ref_conflict"
  })
}

// ## Sales

test "a failed survey freezes unsold credits and leaves a sale standing" {
  with_server(() => {
    (ida, ann) = (caller("reg-ida"), caller("ann"))
    open_market()
    first = ann.post("/sales", sale_body("s1", 100))
    expect first.status() == 201
    expect first.body
      == `{"id":1,"ref":"s1","by":"ann","at":"2027-03-01T09:00:00Z",`
        + `"bank":1,"permit":1,"units":100,"holder":"bob"}`
    expect refusal(ann.post("/sales", sale_body("s2", 51))) == "409 insufficient_credits"

    failed =
      ida.post("/banks/1/surveys", `{"ref":"v2","result":"fail","note":"Water table too low"}`)
    expect (failed.status(), failed.int_at("id"), failed.int_at("units")) == (201, 2, 50)
    expect refusal(ann.post("/sales", sale_body("s2", 10))) == "409 frozen"

    send_sigterm()
    start([])
    again = ann.post("/sales", sale_body("s1", 100))
    expect again.status() == 200 and again.body == first.body
    expect refusal(ann.post("/banks/1/surveys", survey_body("v3", "clear"))) == "403 forbidden"
    expect balances(1) == "frozen passed=1 released=150 available=0 reserved=0 frozen=50 sold=100"
    expect caller("bob").get("/permits/1").int_at("covered") == 100

    cleared = ida.post("/banks/1/surveys", survey_body("v3", "clear"))
    expect (cleared.status(), cleared.int_at("id"), cleared.int_at("units")) == (201, 3, 50)
    expect ann.post("/sales", sale_body("s2", 50)).int_at("id") == 2
  })
}

test "a sale is refused in the spec's order" {
  with_server(() => {
    (ann, cyd) = (caller("ann"), caller("cyd"))
    open_market()
    create("reg-ida", "/permits", permit_body("p2", sellers: ["cyd"]))
    create("reg-ida", "/permits", permit_body("p3", watershed: "020700100101"))
    create("reg-ida", "/permits", permit_body("p4", required: 5))
    create("ann", "/sales", sale_body("s1", 1))

    expect refusal(cyd.post("/sales", sale_body("s1", 0, bank: 9))) == "400 invalid_field"
    expect refusal(cyd.post("/sales", sale_body("s1", 1, bank: 9))) == "404 not_found"
    expect refusal(cyd.post("/sales", sale_body("s1", 1, permit: 9))) == "404 not_found"
    expect refusal(cyd.post("/sales", sale_body("s1", 1))) == "403 forbidden"
    expect refusal(caller("reg-ida").post("/sales", sale_body("b1", 1))) == "403 forbidden"
    expect refusal(ann.post("/sales", sale_body("s1", 1, permit: 2))) == "409 ref_conflict"
    expect refusal(ann.post("/sales", sale_body("s2", 999, permit: 2))) == "409 not_seller"
    expect refusal(ann.post("/sales", sale_body("s2", 999, permit: 3))) == "409 wrong_watershed"
    expect refusal(ann.post("/sales", sale_body("s2", 6, permit: 4))) == "409 over_requirement"
  })
}

test "a sale is seen by regulators, its maker and its holder, even once the holder has left" {
  with_server(() => {
    open_market()
    made = caller("ann").post("/sales", sale_body("s1", 100))
    for name in ["reg-joe", "ann", "bob"] { expect caller(name).get("/sales/1").body == made.body }

    // Cyd sees the permit, but not another seller's sale to it.
    for name in ["cyd", "dee"] {
      expect refusal(caller(name).get("/sales/1")) == "403 forbidden"
    }

    expect refusal(caller("dee").get("/sales/2")) == "404 not_found"

    kill()
    start([tokens_setting(["ann"])])
    expect caller("ann").get("/sales/1").body == made.body
    expect caller("ann").post("/sales", sale_body("s2", 1)).text_at("holder") == "bob"
  })
}

// ## Lists

// Returns a page's ids and its `next`, as in "1 2 next=2".
fn listed(name: Str, path: Str) -> Text {
  page = caller(name).get(path)
  expect page.status() == 200
  ids = List.filled_by(page.int_at("items.size"), i => "{page.int_at("items.{i}.id")}")
  (ids + ["next={page.json_at("next")}"]).join(" ")
}

test "a list comes in pages of 50, unless it's given a limit" {
  with_server(() => {
    expect caller("dee").get("/banks").body == `{"items":[],"next":null}`
    for n in 1..=52 { create("reg-ida", "/banks", bank_body("b{n}")) }
    expect listed("dee", "/banks").ends_with(" 49 50 next=50")
    expect listed("dee", "/banks?after=2").ends_with(" 51 52 next=null")
    expect listed("dee", "/banks?limit=200&after=0").ends_with(" 51 52 next=null")
    expect listed("dee", "/banks?after=009&limit=02") == "10 11 next=11"
    expect listed("dee", "/banks?after=1000000000") == "next=null"
    expect listed("dee", "/banks?x&limit=1&x=%ff&%zz=%&Limit=0&&after[]=x") == "1 next=1"
    expect caller("dee").get("/banks").json_at("items.6")
      == caller("dee").get("/banks/7?limit=0").body
  })
}

test "a list's parameters are digits within their ranges, and appear once" {
  with_server(() => {
    queries = [
      "limit=0", "limit=201", "limit=", "limit", "limit=1&limit=1", "limit=&limit=1", "limit=%2B1",
      "limit=+1", "limit=1.0", "after=-1", "after=-0", "after=1000000001",
      "after=99999999999999999999", "after=x", "after=", "after=%ff", "after=%", "after=1&after=2",
    ]

    for path in ["/banks", "/permits", "/sales", "/reservations", "/banks/1/surveys"] {
      for query in queries {
        expect refusal(caller("ann").get("{path}?{query}")) == "400 invalid_field"
      }
    }

    expect refusal(caller("ann").get("/banks/1/surveys")) == "404 not_found"
  })
}

test "a bank's list has only its own surveys" {
  with_server(() => {
    for n in 1..=3 { create("reg-ida", "/banks", bank_body("b{n}")) }
    for n in 1..=3 { create("reg-ida", "/banks/1/surveys", pass_body("v{n}", n)) }
    failed = caller("reg-ida").post("/banks/3/surveys", survey_body("v4", "fail"))
    expect listed("dee", "/banks/1/surveys?limit=2") == "1 2 next=2"
    expect listed("dee", "/banks/1/surveys?limit=2&after=1") == "2 3 next=null"
    expect listed("dee", "/banks/2/surveys") == "next=null"
    expect caller("dee").get("/banks/3/surveys").json_at("items") == "[{failed.body}]"
  })
}

test "lists of permits, sales and reservations have just what the caller may see, once each" {
  with_server(() => {
    open_market()
    create("reg-ida", "/permits", permit_body("p2", holder: "ann", sellers: ["ann"]))
    create("reg-ida", "/permits", permit_body("p3", holder: "cyd", sellers: ["ann"]))
    for permit in 1..=3 {
      create("ann", "/sales", sale_body("s{permit}", 1, permit: permit))
      create("ann", "/reservations", reservation_body("r{permit}", 1, permit: permit))
    }

    for path in ["/permits", "/sales", "/reservations"] {
      for name in ["reg-joe", "ann"] {
        expect listed(name, path) == "1 2 3 next=null"
        expect listed(name, "{path}?after=1&limit=1") == "2 next=2"
      }

      expect listed("bob", "{path}?limit=1") == "1 next=null"
      expect listed("dee", path) == "next=null"
    }

    expect listed("cyd", "/permits?limit=1") == "1 next=1"
    expect listed("cyd", "/permits?limit=1&after=1") == "3 next=null"
    expect listed("cyd", "/sales") == "3 next=null"
    expect listed("cyd", "/reservations") == "3 next=null"
  })
}
