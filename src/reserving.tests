// The API's reservations, a request at a time. A reservation's body is the same as a sale's.
import server/scenarios
import ./client {
  balances, bank_body, caller, create, open_market, pass_body, permit_body, refusal,
  reserved_sale_body, sale_body, survey_body, with_server,
}

with scenarios

fn permit_balances() -> Text {
  permit = caller("cyd").get("/permits/1")
  "covered={permit.int_at("covered")} reserved={permit.int_at("reserved")}"
}

fn progress(id: Int) -> Text {
  reservation = caller("reg-ida").get("/reservations/{id}")
  "{reservation.text_at("status")} sold={reservation.int_at("sold")}"
}

// ## Reserving

test "a reservation keeps its credits, and the room for them, from every other deal" {
  with_server(() => {
    (ann, cyd) = (caller("ann"), caller("cyd"))
    open_market()
    create("reg-ida", "/banks", bank_body("b2", sponsor: "cyd", total: 9000))
    create("reg-ida", "/banks/2/surveys", pass_body("v2", 1))
    create("ann", "/sales", sale_body("s1", 10))

    made = ann.post("/reservations", sale_body("r1", 100))
    expect made.status() == 201
    expect made.body
      == `{"id":1,"ref":"r1","by":"ann","at":"2027-03-01T09:00:00Z",`
        + `"bank":1,"permit":1,"units":100,"holder":"bob","status":"open","sold":0}`
    expect balances(1) == "active passed=1 released=150 available=40 reserved=100 frozen=0 sold=10"
    expect permit_balances() == "covered=10 reserved=100"

    path = each("/sales", "/reservations")
    expect refusal(ann.post(path, sale_body("x", 41))) == "409 insufficient_credits"
    expect refusal(cyd.post(path, sale_body("x", 291, bank: 2))) == "409 over_requirement"
    expect cyd.post(path, sale_body("x", 290, bank: 2)).int_at("id") == 2
  })
}

test "a reservation is refused in the spec's order, and its repeat is answered even when frozen" {
  with_server(() => {
    (ann, cyd, path) = (caller("ann"), caller("cyd"), "/reservations")
    open_market()
    create("reg-ida", "/permits", permit_body("p2", sellers: ["cyd"]))
    create("reg-ida", "/permits", permit_body("p3", watershed: "020700100101"))
    create("ann", "/sales", sale_body("s1", 1))
    first = ann.post(path, sale_body("r1", 1))

    expect refusal(cyd.post(path, sale_body("r1", 0, bank: 9))) == "400 invalid_field"
    expect refusal(cyd.post(path, sale_body("r1", 1, bank: 9))) == "404 not_found"
    expect refusal(cyd.post(path, sale_body("r1", 1, permit: 9))) == "404 not_found"
    expect refusal(cyd.post(path, sale_body("r1", 1))) == "403 forbidden"
    expect refusal(caller("reg-ida").post(path, sale_body("b1", 1))) == "403 forbidden"
    expect refusal(ann.post(path, sale_body("r1", 1, permit: 2))) == "409 ref_conflict"
    expect refusal(ann.post(path, sale_body("s1", 1))) == "409 ref_conflict"
    expect refusal(ann.post("/sales", sale_body("r1", 1))) == "409 ref_conflict"
    expect refusal(ann.post(path, sale_body("r2", 999, permit: 3))) == "409 wrong_watershed"
    expect refusal(ann.post(path, sale_body("r2", 999))) == "409 insufficient_credits"

    create("reg-ida", "/banks/1/surveys", survey_body("v2", "fail"))
    expect refusal(ann.post(path, sale_body("r2", 999, permit: 2))) == "409 not_seller"
    expect refusal(ann.post(path, sale_body("r2", 999, permit: 3))) == "409 frozen"
    again = ann.post(path, sale_body("r1", 1))
    expect again.status() == 200 and again.body == first.body
  })
}

test "a reservation is seen by regulators, its maker and its holder" {
  with_server(() => {
    open_market()
    made = caller("ann").post("/reservations", sale_body("r1", 40))
    for name in ["reg-joe", "ann", "bob"] {
      expect caller(name).get("/reservations/1").body == made.body
      expect caller(name).get("/reservations").json_at("items") == "[{made.body}]"
    }

    // Cyd, the permit's other seller, sees only its `reserved`.
    expect permit_balances() == "covered=0 reserved=40"
    for name in ["cyd", "dee"] {
      expect refusal(caller(name).get("/reservations/1")) == "403 forbidden"
      expect caller(name).get("/reservations").json_at("items") == "[]"
    }

    expect refusal(caller("dee").get("/reservations/2")) == "404 not_found"
  })
}

// ## Selling from one

test "a reservation is sold in parts, waits out a freeze, and is completed when nothing is left" {
  with_server(() => {
    (ida, ann) = (caller("reg-ida"), caller("ann"))
    open_market()
    create("ann", "/reservations", sale_body("r1", 100))

    first = ann.post("/sales", reserved_sale_body("s1", 60))
    expect first.status() == 201
    expect first.body
      == `{"id":1,"ref":"s1","by":"ann","at":"2027-03-01T09:00:00Z",`
        + `"bank":1,"permit":1,"units":60,"holder":"bob","reservation":1}`
    expect progress(1) == "open sold=60"
    expect balances(1) == "active passed=1 released=150 available=50 reserved=40 frozen=0 sold=60"
    expect permit_balances() == "covered=60 reserved=40"

    expect ida.post("/banks/1/surveys", survey_body("v2", "fail")).int_at("units") == 50
    expect balances(1) == "frozen passed=1 released=150 available=0 reserved=40 frozen=50 sold=60"
    expect refusal(ann.post("/sales", reserved_sale_body("s2", 40))) == "409 frozen"
    expect ida.post("/banks/1/surveys", survey_body("v3", "clear")).int_at("units") == 50

    create("ann", "/sales", reserved_sale_body("s2", 40))
    expect progress(1) == "completed sold=100"
    expect balances(1) == "active passed=1 released=150 available=50 reserved=0 frozen=0 sold=100"
    expect permit_balances() == "covered=100 reserved=0"

    again = ann.post("/sales", reserved_sale_body("s1", 60))
    expect again.status() == 200 and again.body == first.body
    now = ann.post("/reservations", sale_body("r1", 100))
    expect now.status() == 200 and now.text_at("status") == "completed"
  })
}

test "a reservation can be sold when it has all of the bank's credits and all of the permit's room" {
  with_server(() => {
    open_market()
    create("reg-ida", "/permits", permit_body("p2", required: 150))
    create("ann", "/reservations", sale_body("r1", 150, permit: 2))
    create("ann", "/sales", reserved_sale_body("s1", 150, permit: 2))
  })
}

test "a sale from a reservation is refused in the spec's order" {
  with_server(() => {
    (ann, cyd) = (caller("ann"), caller("cyd"))
    open_market()
    create("reg-ida", "/permits", permit_body("p2", sellers: ["cyd"]))
    create("reg-ida", "/banks", bank_body("b2", sponsor: "cyd"))
    create("reg-ida", "/banks", bank_body("b3"))
    create("reg-ida", "/banks/2/surveys", pass_body("v2", 1))
    for ref in ["r1", "r2"] { create("ann", "/reservations", sale_body(ref, 10)) }
    create("cyd", "/reservations", sale_body("r3", 10, bank: 2))
    create("ann", "/sales", reserved_sale_body("s1", 10, 2))

    expect refusal(cyd.post("/sales", reserved_sale_body("r3", 1, 0))) == "400 invalid_field"
    expect refusal(cyd.post("/sales", reserved_sale_body("r3", 1, 4))) == "404 not_found"
    expect refusal(cyd.post("/sales", reserved_sale_body("r3", 1, permit: 9))) == "404 not_found"
    expect refusal(cyd.post("/sales", reserved_sale_body("r3", 1, 3))) == "403 forbidden"
    expect refusal(cyd.post("/sales", reserved_sale_body("r3", 1, bank: 2))) == "403 forbidden"
    expect refusal(ann.post("/sales", reserved_sale_body("s1", 10))) == "409 ref_conflict"
    expect refusal(ann.post("/sales", sale_body("s1", 10))) == "409 ref_conflict"
    expect refusal(ann.post("/sales", reserved_sale_body("s2", 11))) == "409 over_reservation"

    create("reg-ida", "/banks/1/surveys", survey_body("v3", "fail"))
    for (bank, permit) in [(3, 1), (1, 2)] {
      expect refusal(ann.post("/sales", reserved_sale_body("s2", 11, 2, bank, permit)))
        == "409 wrong_reservation"
    }

    expect refusal(ann.post("/sales", reserved_sale_body("s2", 11, 2))) == "409 not_open"
    expect refusal(ann.post("/sales", reserved_sale_body("s2", 11))) == "409 frozen"
  })
}
