// The API's reservations, a request at a time. A reservation's body is the same as a sale's.
import server/scenarios
import ./client {
  balances, bank_body, caller, create, open_market, pass_body, permit_body, refusal, sale_body,
  survey_body, with_server,
}

with scenarios

fn permit_balances() -> Text {
  permit = caller("cyd").get("/permits/1")
  "covered={permit.int_at("covered")} reserved={permit.int_at("reserved")}"
}

// ## Reserving

test "a reservation keeps its credits, and the room for them, from every other deal" {
  with_server(() => {
    (ann, cyd) = (caller("ann"), caller("cyd"))
    open_market()
    create("reg-ida", "/banks", bank_body("b2", sponsor: "cyd", total: 9000))
    create("reg-ida", "/banks/2/surveys", pass_body("v2", 1))
    create("ann", "/sales", sale_body("s1", 10))

    made = ann.post("/reservations", sale_body("r1", 100))
    expect made.status() == 201
    expect made.body
      == `{"id":1,"ref":"r1","by":"ann","at":"2027-03-01T09:00:00Z",`
        + `"bank":1,"permit":1,"units":100,"holder":"bob","status":"open","sold":0}`
    expect balances(1) == "active passed=1 released=150 available=40 reserved=100 frozen=0 sold=10"
    expect permit_balances() == "covered=10 reserved=100"

    path = each("/sales", "/reservations")
    expect refusal(ann.post(path, sale_body("x", 41))) == "409 insufficient_credits"
    expect refusal(cyd.post(path, sale_body("x", 291, bank: 2))) == "409 over_requirement"
    expect cyd.post(path, sale_body("x", 290, bank: 2)).int_at("id") == 2
  })
}

test "a reservation is refused in the spec's order, and its repeat is answered even when frozen" {
  with_server(() => {
    (ann, cyd, path) = (caller("ann"), caller("cyd"), "/reservations")
    open_market()
    create("reg-ida", "/permits", permit_body("p2", sellers: ["cyd"]))
    create("reg-ida", "/permits", permit_body("p3", watershed: "020700100101"))
    create("ann", "/sales", sale_body("s1", 1))
    first = ann.post(path, sale_body("r1", 1))

    expect refusal(cyd.post(path, sale_body("r1", 0, bank: 9))) == "400 invalid_field"
    expect refusal(cyd.post(path, sale_body("r1", 1, bank: 9))) == "404 not_found"
    expect refusal(cyd.post(path, sale_body("r1", 1, permit: 9))) == "404 not_found"
    expect refusal(cyd.post(path, sale_body("r1", 1))) == "403 forbidden"
    expect refusal(caller("reg-ida").post(path, sale_body("b1", 1))) == "403 forbidden"
    expect refusal(ann.post(path, sale_body("r1", 1, permit: 2))) == "409 ref_conflict"
    expect refusal(ann.post(path, sale_body("s1", 1))) == "409 ref_conflict"
    expect refusal(ann.post("/sales", sale_body("r1", 1))) == "409 ref_conflict"
    expect refusal(ann.post(path, sale_body("r2", 999, permit: 3))) == "409 wrong_watershed"
    expect refusal(ann.post(path, sale_body("r2", 999))) == "409 insufficient_credits"

    create("reg-ida", "/banks/1/surveys", survey_body("v2", "fail"))
    expect refusal(ann.post(path, sale_body("r2", 999, permit: 2))) == "409 not_seller"
    expect refusal(ann.post(path, sale_body("r2", 999, permit: 3))) == "409 frozen"
    again = ann.post(path, sale_body("r1", 1))
    expect again.status() == 200 and again.body == first.body
  })
}

test "a reservation is seen by regulators, its maker and its holder" {
  with_server(() => {
    open_market()
    made = caller("ann").post("/reservations", sale_body("r1", 40))
    for name in ["reg-joe", "ann", "bob"] {
      expect caller(name).get("/reservations/1").body == made.body
      expect caller(name).get("/reservations").json_at("items") == "[{made.body}]"
    }

    // Cyd, the permit's other seller, sees only its `reserved`.
    expect permit_balances() == "covered=0 reserved=40"
    for name in ["cyd", "dee"] {
      expect refusal(caller(name).get("/reservations/1")) == "403 forbidden"
      expect caller(name).get("/reservations").json_at("items") == "[]"
    }

    expect refusal(caller("dee").get("/reservations/2")) == "404 not_found"
  })
}
