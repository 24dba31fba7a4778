// Changes of a permit's sellers, a request at a time.
import server/scenarios { kill, start, wait }
import ./client {
  caller, cancel_body, create, open_market, open_second_bank, pass_body, permit_body, refusal,
  reservation_body, reserved_sale_body, sale_body, sellers_body, survey_body, tokens_setting,
  trade_body, with_server,
}

with scenarios

const path = "/permits/1/sellers"

// ## Changing the list

test "any regulator replaces a permit's sellers, and the permit shows the latest change" {
  with_server(() => {
    (ida, joe) = (caller("reg-ida"), caller("reg-joe"))
    open_market()
    wait(1m)
    changed = joe.post(path, sellers_body("a1", ["dee", "ann"]))
    expect changed.status() == 201
    expect changed.body
      == `{"id":1,"ref":"p1","by":"reg-ida","at":"2027-03-01T09:00:00Z",`
        + `"holder":"bob","watershed":"020600060101","required":400,"sellers":["dee","ann"],`
        + `"covered":0,"reserved":0,"amended_by":"reg-joe","amended_at":"2027-03-01T09:01:00Z"}`

    // The same list counts as a change.
    wait(1m)
    same = ida.post(path, sellers_body("a1", ["dee", "ann"]))
    expect (same.status(), same.text_at("amended_by"), same.text_at("amended_at"))
      == (201, "reg-ida", "2027-03-01T09:02:00Z")
  })
}

test "the new list decides who sells, who reserves and who sees, and sales stand" {
  with_server(() => {
    (ann, dee) = (caller("ann"), caller("dee"))
    open_market()
    open_second_bank(sponsor: "dee")
    sale = ann.post("/sales", sale_body("s1", 100))
    changed = caller("reg-ida").post(path, sellers_body("a1", ["dee"]))
    expect changed.int_at("covered") == 100
    if each(false, true) {
      kill()
      start([])
    }

    for name in ["reg-joe", "bob", "dee"] {
      expect caller(name).get("/permits/1").body == changed.body
      expect caller(name).get("/permits").json_at("items") == "[{changed.body}]"
    }

    for name in ["ann", "cyd"] {
      expect refusal(caller(name).get("/permits/1")) == "403 forbidden"
      expect caller(name).get("/permits").json_at("items") == "[]"
    }

    for trade in ["/sales", "/reservations"] {
      expect refusal(ann.post(trade, trade_body("x", 1))) == "409 not_seller"
      expect dee.post(trade, trade_body(trade[1..], 1, bank: 2)).status() == 201
    }

    again = ann.post("/sales", sale_body("s1", 100))
    expect again.status() == 200 and again.body == sale.body
    expect ann.get("/sales/1").body == sale.body
    expect ann.get("/sales").json_at("items") == "[{sale.body}]"
    expect refusal(dee.get("/sales/1")) == "403 forbidden"
  })
}

test "a seller who's listed again can reserve and sell just the room that's left" {
  with_server(() => {
    ann = caller("ann")
    open_market()
    create("reg-ida", "/banks/1/surveys", pass_body("v2", 2))
    create("ann", "/sales", sale_body("s1", 125))
    create("ann", "/reservations", reservation_body("r1", 20))
    create("reg-ida", "/reservations/1/cancel", cancel_body("c1"))
    create("reg-ida", path, sellers_body("a1", ["bob"]))
    listed = caller("reg-ida").post(path, sellers_body("a2", ["ann"]))
    expect (listed.status(), listed.json_at("sellers")) == (201, `["ann"]`)
    expect (listed.int_at("covered"), listed.int_at("reserved")) == (125, 0)

    expect refusal(ann.post("/reservations", reservation_body("r2", 276))) == "409 over_requirement"
    made = ann.post("/reservations", reservation_body("r2", 275))
    expect (made.status(), made.text_at("status"), made.int_at("sold")) == (201, "open", 0)
    sale = ann.post("/sales", reserved_sale_body("s2", 275, 2))
    expect (sale.status(), sale.text_at("holder"), sale.int_at("reservation")) == (201, "bob", 2)
    again = ann.post("/reservations", reservation_body("r2", 275))
    expect (again.status(), again.text_at("status"), again.int_at("sold"))
      == (200, "completed", 275)
  })
}

test "sellers can be changed while a bank is frozen, and not_seller comes before frozen" {
  with_server(() => {
    open_market()
    create("reg-ida", "/banks/1/surveys", survey_body("v2", "fail"))
    create("reg-ida", path, sellers_body("a1", ["bob"]))
    expect refusal(caller("ann").post("/sales", sale_body("s1", 10))) == "409 not_seller"
  })
}

test "a repeat shows the permit as it now stands, and brings back no older list" {
  with_server(() => {
    ida = caller("reg-ida")
    open_market()
    create("ann", "/sales", sale_body("s1", 125))
    create("reg-ida", path, sellers_body("a1", ["bob"]))
    create("reg-ida", path, sellers_body("a2", ["bob", "ann"]))
    create("ann", "/reservations", reservation_body("r1", 20))
    latest = ida.post(path, sellers_body("a3", ["ann"]))
    expect (latest.status(), latest.json_at("sellers")) == (201, `["ann"]`)
    expect (latest.int_at("covered"), latest.int_at("reserved")) == (125, 20)

    // Ann's open reservation would block the first of these, were it new.
    wait(1m)
    repeats = [
      ida.post(path, sellers_body("a1", ["bob"])),
      ida.post("/permits", permit_body("p1", sellers: ["ann", "cyd"])),
    ]

    for again in repeats { expect again.status() == 200 and again.body == latest.body }
    expect caller("ann").get("/permits/1").body == latest.body
  })
}

test "a change of sellers is refused in the spec's order" {
  with_server(() => {
    (ida, bob, body) = (caller("reg-ida"), caller("bob"), sellers_body("a1", ["cyd", "ann"]))
    open_market()
    create("reg-ida", "/permits", permit_body("p2"))
    expect refusal(bob.post("/permits/01/sellers", "")) == "404 not_found"
    expect refusal(bob.get("/permits/3/sellers")) == "405 method_not_allowed"
    for missing in ["/permits/3/sellers", "/permits/99999999999999999999999/sellers"] {
      expect refusal(bob.post(missing, "")) == "400 bad_json"
      expect refusal(bob.post(missing, sellers_body("a1", []))) == "400 invalid_field"
      expect refusal(bob.post(missing, body)) == "404 not_found"
    }

    for name in ["ann", "bob", "dee"] {
      for seller in [name, "eve"] {
        expect refusal(caller(name).post(path, sellers_body("a1", [seller]))) == "403 forbidden"
      }
    }

    expect refusal(ida.post(path, sellers_body("p1", ["eve"]))) == "409 ref_conflict"
    for name in ["eve", "reg-joe"] {
      expect refusal(ida.post(path, sellers_body("a1", ["ann", name]))) == "422 unknown_party"
    }

    for id in 1..=2 {
      create("reg-joe", "/permits/{id}/sellers", sellers_body("j{id}", ["dee"]))
    }

    create("reg-ida", path, body)
    create("reg-joe", "/permits/2/sellers", body)
    expect refusal(ida.post("/permits/2/sellers", body)) == "409 ref_conflict"
    expect refusal(ida.post(path, sellers_body("a1", ["ann", "cyd"]))) == "409 ref_conflict"
    expect refusal(ida.post("/permits", permit_body("a1"))) == "409 ref_conflict"

    // A repeat of the permit has the sellers that were first sent.
    expect refusal(ida.post("/permits", permit_body("p1", sellers: ["cyd", "ann"])))
      == "409 ref_conflict"
  })
}

test "a fully covered permit whose parties have left TOKENS can be changed, and can keep a seller" {
  with_server(() => {
    ida = caller("reg-ida")
    open_market()
    create("reg-ida", "/permits", permit_body("p2", required: 5))
    create("ann", "/sales", sale_body("s1", 5, permit: 2))
    create("reg-ida", "/permits/2/sellers", sellers_body("a1", ["ann"]))
    kill()
    start([tokens_setting(["reg-ida", "dee"])])
    expect ida.post("/permits/2/sellers", sellers_body("a1", ["ann"])).status() == 200
    create("reg-ida", "/permits/2/sellers", sellers_body("a2", ["ann", "dee"]))
    create("reg-ida", "/permits/2/sellers", sellers_body("a3", ["dee"]))

    // It's no help to be on an earlier list, or on another permit's, or to be the holder.
    expect refusal(ida.post("/permits/2/sellers", sellers_body("a4", [
      each("ann", "cyd", "bob"),
      "dee",
    ]))) == "422 unknown_party"
  })
}

// ## Open reservations

test "a seller is struck off only once their reservation is cancelled, which frees the permit" {
  with_server(() => {
    (ida, ann, to_cyd) = (caller("reg-ida"), caller("ann"), sellers_body("a1", ["cyd"]))
    open_market()
    open_second_bank()
    create("reg-ida", "/banks/1/surveys", pass_body("v2", 2))
    create("ann", "/reservations", reservation_body("r1", 400))
    if each(false, true) {
      kill()
      start([])
    }

    before = ann.get("/permits/1").body
    expect refusal(ida.post(path, sellers_body("a1", ["cyd", "eve"]))) == "422 unknown_party"
    expect refusal(ida.post(path, to_cyd)) == "409 has_reservation"
    expect ann.get("/permits/1").body == before

    create(each("reg-ida", "bob"), "/reservations/1/cancel", cancel_body("c1"))
    changed = ida.post(path, to_cyd)
    expect (changed.status(), changed.json_at("sellers"), changed.int_at("reserved"))
      == (201, `["cyd"]`, 0)
    create("cyd", "/sales", sale_body("s1", 1, bank: 2))
    expect refusal(ann.post("/sales", reserved_sale_body("s1", 400))) == "409 not_open"
  })
}

test "each maker's open reservations on that permit block a change, and no others do" {
  with_server(() => {
    ida = caller("reg-ida")
    open_market()
    create("reg-ida", "/permits", permit_body("p2"))
    open_second_bank()
    create("ann", "/reservations", reservation_body("r1", 40))
    create("ann", "/reservations", reservation_body("r2", 10))
    create("cyd", "/reservations", reservation_body("r3", 10, bank: 2))
    create("ann", "/reservations", reservation_body("r4", 10, permit: 2))
    expect refusal(ida.post(path, sellers_body("a1", ["ann", "dee"]))) == "409 has_reservation"

    create("ann", "/reservations/2/cancel", cancel_body("c1"))
    create("ann", "/sales", reserved_sale_body("s1", 39))
    expect refusal(ida.post(path, sellers_body("a1", ["cyd"]))) == "409 has_reservation"
    create("ann", "/sales", reserved_sale_body("s2", 1))
    create("reg-ida", path, sellers_body("a1", ["cyd"]))
    expect caller("ann").get("/reservations/1").text_at("status") == "completed"
    expect refusal(caller("ann").get("/permits/1")) == "403 forbidden"
  })
}

test "a maker who has left TOKENS can be kept, and can't be dropped while their reservation is open" {
  with_server(() => {
    open_market()
    create("ann", "/reservations", reservation_body("r1", 40))
    kill()
    start([tokens_setting(["reg-ida", "dee"])])
    expect refusal(caller("reg-ida").post(path, sellers_body("a1", ["dee"])))
      == "409 has_reservation"
    create("reg-ida", path, sellers_body("a1", ["dee", "ann"]))

    kill()
    start([tokens_setting(["ann"])])
    create("ann", "/sales", reserved_sale_body("s1", 40))
  })
}

// ## The limit on changes

test "each permit can have 100 changes, whoever makes them" {
  with_server(() => {
    ida = caller("reg-ida")
    open_market()
    for n in 1..=100 {
      create(if n <= 50 { "reg-ida" } else { "reg-joe" }, path, sellers_body("a{n}", ["ann"]))
    }

    create("ann", "/reservations", reservation_body("r1", 1))
    expect refusal(ida.post(path, sellers_body("more", ["cyd"]))) == "409 has_reservation"
    expect refusal(ida.post(path, sellers_body("more", ["eve"]))) == "422 unknown_party"
    expect refusal(ida.post(path, sellers_body("more", ["ann"]))) == "409 limit_reached"
    expect ida.post(path, sellers_body("a1", ["ann"])).status() == 200
    create("reg-ida", "/permits", permit_body("p2"))
    create("reg-ida", "/permits/2/sellers", sellers_body("more", ["ann"]))
  })
}

test "after 100 changes, sellers can still be struck off, down to the last" {
  with_server(() => {
    ida = caller("reg-ida")
    open_market()
    for n in 1..=100 {
      create("reg-ida", path, sellers_body("a{n}", ["ann", "cyd", "dee"]))
    }

    create("ann", "/reservations", reservation_body("r1", 1))
    create("reg-ida", path, sellers_body("x1", ["cyd", "ann"]))
    expect refusal(ida.post(path, sellers_body("x2", ["cyd"]))) == "409 has_reservation"
    create("reg-ida", "/reservations/1/cancel", cancel_body("c1"))

    // Reordering, swapping, adding, and a shorter list that adds.
    others: List<List<Text>> = [["ann", "cyd"], ["cyd", "dee"], ["cyd", "ann", "dee"], ["dee"]]
    for sellers in others {
      expect refusal(ida.post(path, sellers_body("x2", sellers))) == "409 limit_reached"
    }

    create("reg-ida", path, sellers_body("x2", ["cyd"]))
    expect refusal(caller("ann").post("/sales", sale_body("s1", 1))) == "409 not_seller"
    expect refusal(ida.post(path, sellers_body("x3", [each("cyd", "dee")]))) == "409 limit_reached"
  })
}
