// The proofs stop at a reply's body. These tests compare all that the whole server sends, in two
// worlds that differ in what R1 hides. Both have the same ids, since the spec gives those away.
import server/scenarios { anonymous }
import server/two_worlds
import ./client {
  caller, cancel_body, create, open_market, open_second_bank, permit_body, reservation_body,
  reserved_sale_body, sale_body, sellers_body, survey_body, trade_body, with_server,
}

with scenarios

fn try_to_list_themselves(names: [Text], permit: Int) {
  for name in names {
    _ = caller(name).post("/permits/{permit}/sellers", sellers_body("a1", [name]))
  }
}

fn pages_of(path: Str) -> List<Text> {
  ["limit=1", "limit=2", "after=1&limit=1", "after=2&limit=1"].map(query => "{path}?{query}")
}

test "nothing tells an outsider a permit's terms, not even a refused sale" {
  set_time_limit(120s)
  two_worlds.run(with_server, worlds => {
    (ida, ann) = (caller("reg-ida"), caller("ann"))
    open_market()
    _ = worlds.secretly_either(
      owner: ida,
      outsiders: [ann, caller("bob"), anonymous()],
      () => ida.post("/permits", permit_body("p2", "cyd", ["dee"], "020600060101", 400)),
      () => ida.post("/permits", permit_body("px", "dee", ["cyd", "dee"], "030100060101", 5)),
    )
    create("reg-ida", "/permits", permit_body("p3"))

    // Were Ann a seller, these would be told apart by the watershed, or by what's required.
    for path in ["/sales", "/reservations"] {
      for units in [1, 6, 151, 401] { _ = ann.post(path, trade_body("s1", units, permit: 2)) }
    }

    create("ann", "/reservations", reservation_body("r1", 10))
    _ = ann.post("/sales", reserved_sale_body("s1", 1, permit: 2))
    create("bob", "/reservations/1/cancel", cancel_body("c1"))
    _ = caller("bob").post("/sales", sale_body("s1", 1, permit: 2))
    create("ann", "/sales", sale_body("s1", 1))
    _ = ann.post("/sales", sale_body("s1", 1, permit: 2))
    create("reg-ida", "/banks/1/surveys", survey_body("v2", "fail"))
    _ = ann.post("/sales", sale_body("s2", 1, permit: 2))
    try_to_list_themselves(["ann", "bob"], permit: 2)
    worlds.also_get(pages_of("/permits") + ["/permits/2"])
  })
}

test "nothing tells a seller the ref or the amount of a rival's sale" {
  set_time_limit(120s)
  two_worlds.run(with_server, worlds => {
    (ann, cyd) = (caller("ann"), caller("cyd"))
    open_market()
    open_second_bank()
    create("cyd", "/sales", sale_body("s1", 1, bank: 2))

    // Cyd sees bank 1's `sold` and permit 1's `covered`, so those end up the same in both.
    _ = worlds.secretly_either(
      owner: ann,
      outsiders: [cyd, caller("dee"), anonymous()],
      () => {
        create("ann", "/sales", sale_body("s2", 10))
        ann.post("/sales", sale_body("s3", 30))
      },
      () => {
        create("ann", "/sales", sale_body("x2", 25))
        ann.post("/sales", sale_body("x3", 15))
      },
    )

    for ref in ["s2", "x3", "s2"] { _ = cyd.post("/sales", sale_body(ref, 10, bank: 2)) }
    for ref in ["s3", "x2"] {
      _ = cyd.post("/reservations", reservation_body(ref, 10, bank: 2))
    }

    create("cyd", "/reservations/1/cancel", cancel_body("c1"))
    try_to_list_themselves(["cyd", "dee"], permit: 1)
    worlds.also_get(pages_of("/sales") + ["/sales/2", "/sales/3"])
  })
}

test "nothing tells a seller the ref, the amount or the status of a rival's reservation" {
  set_time_limit(120s)
  two_worlds.run(with_server, worlds => {
    (ann, cyd) = (caller("ann"), caller("cyd"))
    open_market()
    open_second_bank(total: 9000)

    // Cyd sees bank 1's and permit 1's `reserved`, so those end up the same in both.
    _ = worlds.secretly_either(
      owner: ann,
      outsiders: [cyd, caller("dee"), anonymous()],
      () => {
        create("ann", "/reservations", reservation_body("r1", 10))
        ann.post("/reservations", reservation_body("r2", 30))
      },
      () => {
        create("ann", "/reservations", reservation_body("x1", 99))
        create("ann", "/reservations/1/cancel", cancel_body("c1"))
        ann.post("/reservations", reservation_body("x2", 40))
      },
    )

    for id in 1..=2 {
      for bank in 1..=2 {
        _ = cyd.post("/sales", reserved_sale_body("r1", 35, id, bank))
      }

      _ = cyd.post("/reservations/{id}/cancel", cancel_body("c1"))
    }

    for units in [361, 300] {
      _ = cyd.post("/reservations", reservation_body("r1", units, bank: 2))
    }

    create("cyd", "/sales", reserved_sale_body("x1", 1, 3, bank: 2))
    create("cyd", "/reservations/3/cancel", cancel_body("c1"))
    try_to_list_themselves(["cyd", "dee"], permit: 1)
    worlds.also_get(pages_of("/reservations") + ["/reservations/1", "/reservations/2"])
  })
}

test "nothing tells a seller who was struck off what became of the permit's sellers" {
  set_time_limit(120s)
  two_worlds.run(with_server, worlds => {
    (ida, ann, path) = (caller("reg-ida"), caller("ann"), "/permits/1/sellers")
    open_market()
    create("ann", "/reservations", reservation_body("r1", 40))
    create("reg-ida", "/reservations/1/cancel", cancel_body("c1"))
    _ = worlds.secretly_either(
      owner: ida,
      outsiders: [ann, anonymous()],
      () => ida.post(path, sellers_body("a1", ["cyd"])),
      () => {
        create("reg-joe", path, sellers_body("x1", ["bob"]))
        ida.post(path, sellers_body("x2", ["dee", "cyd"]))
      },
    )

    for trade in ["/sales", "/reservations"] { _ = ann.post(trade, trade_body("s1", 1)) }
    for units in [41, 10] { _ = ann.post("/sales", reserved_sale_body("s1", units)) }
    _ = ann.post("/reservations/1/cancel", cancel_body("c1"))
    try_to_list_themselves(["ann"], permit: 1)
    worlds.also_get(pages_of("/permits") + ["/permits/1"])
  })
}
