// The API's reservations, a request at a time.
import server/scenarios { kill, start, wait }
import ./client {
  balances, bank_body, caller, cancel_body, create, open_market, open_second_bank, permit_body,
  refusal, reservation_body, reserved_sale_body, sale_body, survey_body, tokens_setting, trade_body,
  with_server,
}

with scenarios

fn permit_balances() -> Text {
  permit = caller("cyd").get("/permits/1")
  "covered={permit.int_at("covered")} reserved={permit.int_at("reserved")}"
}

fn progress(id: Int) -> Text {
  reservation = caller("reg-ida").get("/reservations/{id}")
  "{reservation.text_at("status")} sold={reservation.int_at("sold")}"
}

// ## Reserving

test "a reservation keeps its credits, and the room for them, from every other deal" {
  with_server(() => {
    (ann, cyd) = (caller("ann"), caller("cyd"))
    open_market()
    open_second_bank(total: 9000)
    create("ann", "/sales", sale_body("s1", 10))

    made = ann.post("/reservations", reservation_body("r1", 100))
    expect made.status() == 201
    expect made.body
      == `{"id":1,"ref":"r1","by":"ann","at":"2027-03-01T09:00:00Z",`
        + `"bank":1,"permit":1,"units":100,"holder":"bob","status":"open","sold":0}`
    expect balances(1) == "active passed=1 released=150 available=40 reserved=100 frozen=0 sold=10"
    expect permit_balances() == "covered=10 reserved=100"

    path = each("/sales", "/reservations")
    expect refusal(ann.post(path, trade_body("x", 41))) == "409 insufficient_credits"
    expect refusal(cyd.post(path, trade_body("x", 291, bank: 2))) == "409 over_requirement"
    expect cyd.post(path, trade_body("x", 290, bank: 2)).int_at("id") == 2
  })
}

test "a reservation is refused in the spec's order, and its repeat is answered even when frozen" {
  with_server(() => {
    (ann, cyd, path) = (caller("ann"), caller("cyd"), "/reservations")
    open_market()
    create("reg-ida", "/permits", permit_body("p2", sellers: ["cyd"]))
    create("reg-ida", "/permits", permit_body("p3", watershed: "020700100101"))
    create("ann", "/sales", sale_body("s1", 1))
    first = ann.post(path, reservation_body("r1", 1))

    expect refusal(cyd.post(path, reservation_body("r1", 0, bank: 9))) == "400 invalid_field"
    expect refusal(cyd.post(path, reservation_body("r1", 1, bank: 9))) == "404 not_found"
    expect refusal(cyd.post(path, reservation_body("r1", 1, permit: 9))) == "404 not_found"
    expect refusal(cyd.post(path, reservation_body("r1", 1))) == "403 forbidden"
    expect refusal(caller("reg-ida").post(path, reservation_body("b1", 1))) == "403 forbidden"
    expect refusal(ann.post(path, reservation_body("r1", 1, permit: 2))) == "409 ref_conflict"
    expect refusal(ann.post(path, reservation_body("s1", 1))) == "409 ref_conflict"
    expect refusal(ann.post("/sales", sale_body("r1", 1))) == "409 ref_conflict"
    expect refusal(ann.post(path, reservation_body("r2", 999, permit: 3))) == "409 wrong_watershed"
    expect refusal(ann.post(path, reservation_body("r2", 999))) == "409 insufficient_credits"

    create("reg-ida", "/banks/1/surveys", survey_body("v2", "fail"))
    expect refusal(ann.post(path, reservation_body("r2", 999, permit: 2))) == "409 not_seller"
    expect refusal(ann.post(path, reservation_body("r2", 999, permit: 3))) == "409 frozen"
    again = ann.post(path, reservation_body("r1", 1))
    expect again.status() == 200 and again.body == first.body
  })
}

test "a reservation is seen by regulators, its maker and its holder" {
  with_server(() => {
    open_market()
    made = caller("ann").post("/reservations", reservation_body("r1", 40))
    for name in ["reg-joe", "ann", "bob"] {
      expect caller(name).get("/reservations/1").body == made.body
      expect caller(name).get("/reservations").json_at("items") == "[{made.body}]"
    }

    // Cyd, the permit's other seller, sees only its `reserved`.
    expect permit_balances() == "covered=0 reserved=40"
    for name in ["cyd", "dee"] {
      expect refusal(caller(name).get("/reservations/1")) == "403 forbidden"
      expect caller(name).get("/reservations").json_at("items") == "[]"
    }

    expect refusal(caller("dee").get("/reservations/2")) == "404 not_found"
  })
}

test "a holder's list keeps the reservations that are cancelled or completed" {
  with_server(() => {
    open_market()
    for id in 1..=3 {
      create("ann", "/reservations", reservation_body("r{id}", 10))
    }

    for id in 1..=2 {
      create("bob", "/reservations/{id}/cancel", cancel_body("c{id}"))
    }

    create("ann", "/sales", reserved_sale_body("s1", 10, 3))

    page = caller("bob").get("/reservations?after=1&limit=1")
    expect (page.text_at("items.0.status"), page.int_at("next")) == ("cancelled", 2)
    expect caller("bob").get("/reservations?after=2").text_at("items.0.status") == "completed"
  })
}

// ## Selling from one

test "a reservation is sold in parts, waits out a freeze, and is completed when nothing is left" {
  with_server(() => {
    (ida, ann) = (caller("reg-ida"), caller("ann"))
    open_market()
    create("ann", "/reservations", reservation_body("r1", 100))

    first = ann.post("/sales", reserved_sale_body("s1", 60))
    expect first.status() == 201
    expect first.body
      == `{"id":1,"ref":"s1","by":"ann","at":"2027-03-01T09:00:00Z",`
        + `"bank":1,"permit":1,"units":60,"holder":"bob","reservation":1}`
    expect progress(1) == "open sold=60"
    expect balances(1) == "active passed=1 released=150 available=50 reserved=40 frozen=0 sold=60"
    expect permit_balances() == "covered=60 reserved=40"

    expect ida.post("/banks/1/surveys", survey_body("v2", "fail")).int_at("units") == 50
    expect balances(1) == "frozen passed=1 released=150 available=0 reserved=40 frozen=50 sold=60"
    expect refusal(ann.post("/sales", reserved_sale_body("s2", 40))) == "409 frozen"
    expect ida.post("/banks/1/surveys", survey_body("v3", "clear")).int_at("units") == 50

    create("ann", "/sales", reserved_sale_body("s2", 40))
    expect progress(1) == "completed sold=100"
    expect balances(1) == "active passed=1 released=150 available=50 reserved=0 frozen=0 sold=100"
    expect permit_balances() == "covered=100 reserved=0"

    again = ann.post("/sales", reserved_sale_body("s1", 60))
    expect again.status() == 200 and again.body == first.body
    now = ann.post("/reservations", reservation_body("r1", 100))
    expect now.status() == 200 and now.text_at("status") == "completed"
  })
}

test "a reservation can be sold when it has all of the bank's credits and all of the permit's room" {
  with_server(() => {
    open_market()
    create("reg-ida", "/permits", permit_body("p2", required: 150))
    create("ann", "/reservations", reservation_body("r1", 150, permit: 2))
    create("ann", "/sales", reserved_sale_body("s1", 150, permit: 2))
  })
}

test "a sale from a reservation is refused in the spec's order" {
  with_server(() => {
    (ann, cyd) = (caller("ann"), caller("cyd"))
    open_market()
    create("reg-ida", "/permits", permit_body("p2", sellers: ["cyd"]))
    open_second_bank()
    create("reg-ida", "/banks", bank_body("b3"))
    for ref in ["r1", "r2"] { create("ann", "/reservations", reservation_body(ref, 10)) }
    create("cyd", "/reservations", reservation_body("r3", 10, bank: 2))
    create("ann", "/sales", reserved_sale_body("s1", 10, 2))

    expect refusal(cyd.post("/sales", reserved_sale_body("r3", 1, 0))) == "400 invalid_field"
    expect refusal(cyd.post("/sales", reserved_sale_body("r3", 1, 4))) == "404 not_found"
    expect refusal(cyd.post("/sales", reserved_sale_body("r3", 1, permit: 9))) == "404 not_found"
    expect refusal(cyd.post("/sales", reserved_sale_body("r3", 1, 3))) == "403 forbidden"
    expect refusal(cyd.post("/sales", reserved_sale_body("r3", 1, bank: 2))) == "403 forbidden"
    expect refusal(ann.post("/sales", reserved_sale_body("s1", 10))) == "409 ref_conflict"
    expect refusal(ann.post("/sales", sale_body("s1", 10))) == "409 ref_conflict"
    expect refusal(ann.post("/sales", reserved_sale_body("s2", 11))) == "409 over_reservation"

    create("reg-ida", "/banks/1/surveys", survey_body("v3", "fail"))
    for (bank, permit) in [(3, 1), (1, 2)] {
      expect refusal(ann.post("/sales", reserved_sale_body("s2", 11, 2, bank, permit)))
        == "409 wrong_reservation"
    }

    expect refusal(ann.post("/sales", reserved_sale_body("s2", 11, 2))) == "409 not_open"
    expect refusal(ann.post("/sales", reserved_sale_body("s2", 11))) == "409 frozen"
  })
}

// ## Cancelling

test "its maker, its holder or a regulator cancels a reservation, which frees what it still held" {
  name = each("ann", "bob", "reg-joe")
  with_server(() => {
    open_market()
    create("ann", "/reservations", reservation_body("r1", 100))
    create("ann", "/reservations", reservation_body("r2", 7))
    create("ann", "/sales", reserved_sale_body("s1", 60))

    wait(1m)
    cancelled = caller(name).post("/reservations/1/cancel", cancel_body("c1"))
    expect cancelled.status() == 201
    expect cancelled.body
      == `{"id":1,"ref":"r1","by":"ann","at":"2027-03-01T09:00:00Z",`
        + `"bank":1,"permit":1,"units":100,"holder":"bob","status":"cancelled","sold":60,`
        + "\"cancelled_by\":\"{name}\","
        + `"cancelled_at":"2027-03-01T09:01:00Z"}`

    wait(1m)
    repeats = [
      caller(name).post("/reservations/1/cancel", cancel_body("c1")),
      caller("ann").post("/reservations", reservation_body("r1", 100)),
    ]

    for again in repeats {
      expect again.status() == 200 and again.body == cancelled.body
    }

    expect balances(1) == "active passed=1 released=150 available=83 reserved=7 frozen=0 sold=60"
    expect permit_balances() == "covered=60 reserved=7"
    expect refusal(caller("ann").post("/sales", reserved_sale_body("s2", 1))) == "409 not_open"
  })
}

test "what's cancelled in a frozen bank is frozen until the bank is cleared" {
  with_server(() => {
    ida = caller("reg-ida")
    open_market()
    create("ann", "/sales", sale_body("s1", 100))
    create("ann", "/reservations", reservation_body("r1", 40))
    sale = caller("ann").post("/sales", reserved_sale_body("s2", 25))
    expect (sale.int_at("id"), sale.int_at("reservation")) == (2, 1)
    expect ida.post("/banks/1/surveys", survey_body("v2", "fail")).int_at("units") == 10

    create("bob", "/reservations/1/cancel", cancel_body("c1"))
    expect progress(1) == "cancelled sold=25"
    expect balances(1) == "frozen passed=1 released=150 available=0 reserved=0 frozen=25 sold=125"
    expect permit_balances() == "covered=125 reserved=0"
    expect ida.post("/banks/1/surveys", survey_body("v3", "clear")).int_at("units") == 25
  })
}

test "a cancellation is refused in the spec's order" {
  with_server(() => {
    (ann, cyd, body) = (caller("ann"), caller("cyd"), cancel_body("c1"))
    open_market()
    for ref in ["r1", "r2", "r3"] { create("ann", "/reservations", reservation_body(ref, 10)) }
    create("ann", "/reservations/1/cancel", body)
    create("ann", "/sales", reserved_sale_body("s1", 10, 2))

    expect refusal(cyd.post("/reservations/01/cancel", "")) == "404 not_found"
    expect refusal(cyd.get("/reservations/4/cancel")) == "405 method_not_allowed"
    for path in ["/reservations/4/cancel", "/reservations/99999999999999999999999/cancel"] {
      expect refusal(cyd.post(path, "")) == "400 bad_json"
      expect refusal(cyd.post(path, cancel_body("c 1"))) == "400 invalid_field"
      expect refusal(cyd.post(path, body)) == "404 not_found"
    }

    for id in 1..=3 {
      expect refusal(cyd.post("/reservations/{id}/cancel", body)) == "403 forbidden"
    }

    expect refusal(ann.post("/reservations/1/cancel", cancel_body("r1"))) == "409 ref_conflict"
    expect refusal(ann.post("/reservations/3/cancel", body)) == "409 ref_conflict"
    expect refusal(ann.post("/reservations", reservation_body("c1", 10))) == "409 ref_conflict"
    for id in 1..=2 {
      expect refusal(caller("bob").post("/reservations/{id}/cancel", body)) == "409 not_open"
    }

    create("bob", "/reservations/3/cancel", body)
  })
}

test "a reservation never expires, and outlasts its maker's or its holder's token" {
  with_server(() => {
    open_market()
    create("ann", "/reservations", reservation_body("r1", 10))
    kill()
    wait(24h * 4000)
    start([tokens_setting(["ann"])])
    create("ann", "/sales", reserved_sale_body("s1", 1))
    create("ann", "/reservations", reservation_body("r2", 10))

    kill()
    start([tokens_setting(["bob"])])
    create("bob", "/reservations/1/cancel", cancel_body("c1"))
  })
}
