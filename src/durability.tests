// Simultaneous requests, crashes and bad disks (P4, P5 and P6). `simulate` runs a test many times,
// in different orders, and with a different fault each time unless it's given `only: []`.
import tasks
import server/scenarios { Reply, power_loss, start }
import ./client {
  balances, bank_body, caller, cancel_body, create, open_market, open_second_bank, pass_body,
  permit_body, reservation_body, reserved_sale_body, sale_body, sellers_body, survey_body,
  with_server,
}

with scenarios

data Write { by: Text, path: Text, body: Text }

fn Write.send(self) -> Reply { caller(@by).post(@path, @body) }

fn sale(by: Str, ref: Str, units: Int, bank: Int = 1, permit: Int = 1) -> Write {
  Write { by, path: "/sales", body: sale_body(ref, units, bank, permit) }
}

fn reservation(by: Str, ref: Str, units: Int, bank: Int = 1) -> Write {
  Write { by, path: "/reservations", body: reservation_body(ref, units, bank) }
}

fn reserved_sale(ref: Str, units: Int) -> Write {
  Write { by: "ann", path: "/sales", body: reserved_sale_body(ref, units) }
}

fn cancellation(by: Str) -> Write {
  Write { by, path: "/reservations/1/cancel", body: cancel_body("c1") }
}

fn amendment(by: Str, ref: Str, sellers: [Text]) -> Write {
  Write { by, path: "/permits/1/sellers", body: sellers_body(ref, sellers) }
}

fn freeze() -> Write {
  Write { by: "reg-ida", path: "/banks/1/surveys", body: survey_body("v2", "fail") }
}

// Reservation 1 holds 40 of bank 1's 150 units.
fn open_deal() {
  open_market()
  create("ann", "/reservations", reservation_body("r1", 40))
}

// Where a write shows once it has taken effect.
type Evidence = listed(viewer: Text, path: Text) | cancelled(reservation: Int)

// How many such writes have taken effect.
fn Evidence.count(self) -> Int {
  match self {
    :listed(viewer, path) => caller(viewer).get(path).int_at("items.size")
    :cancelled(id) => {
      status = caller("reg-ida").get("/reservations/{id}").text_at("status")
      if status == "cancelled" { 1 } else { 0 }
    }
  }
}

fn with_its_list(write: Write) -> (Write, Evidence) { (write, :listed("reg-ida", write.path)) }

// Any of these works after `open_deal`.
fn one_of_each_kind() -> List<(Write, Evidence)> {
  [
    with_its_list(Write { by: "reg-ida", path: "/banks", body: bank_body("b2") }),
    with_its_list(Write { by: "reg-ida", path: "/permits", body: permit_body("p2") }),
    with_its_list(Write { by: "reg-ida", path: "/banks/1/surveys", body: pass_body("v2", 2) }),
    with_its_list(sale("ann", "s1", 100)),
    with_its_list(reservation("ann", "r2", 10)),
    with_its_list(reserved_sale("s2", 25)),
    (cancellation("bob"), :cancelled(1)),

    // No path lists changes of sellers. This one adds Dee, who until then sees no permit.
    (amendment("reg-joe", "a1", ["ann", "dee"]), :listed("dee", "/permits")),
  ]
}

// Sends them all at once, and returns each one's error word or status, sorted.
fn race(writes: [Write]) -> List<Text> {
  replies = simulate(only: [], () => tasks.map_index(writes.size, i => writes[i].send()))
  replies
    .map(reply => if reply.status() < 400 { "{reply.status()}" } else { reply.text_at("error") })
    .sorted()
}

fn count_of(path: Str) -> Int { caller("reg-ida").get(path).int_at("items.size") }

// Returns a number from each item of a list.
fn column(list: Reply, name: Str) -> List<Int> {
  List.filled_by(list.int_at("items.size"), i => list.int_at("items.{i}.{name}"))
}

// P4, for each item in the list at `path`.
fn expect_sums_of_sales(path: Str, named_by: Str, total: Str, limit: Str) {
  (sales, records) = (caller("reg-ida").get("/sales"), caller("reg-ida").get(path))
  var sums = List.filled(records.int_at("items.size"), 0)
  for i, id in column(sales, named_by) { sums[id - 1] += sales.int_at("items.{i}.units") }
  expect column(records, total) == sums
  for i, most in column(records, limit) { expect sums[i] <= most }
}

// P8, for each item in the list at `path`.
fn expect_sums_of_reservations(path: Str, named_by: Str) {
  (reservations, records) = (caller("reg-ida").get("/reservations"), caller("reg-ida").get(path))
  (units, sold) = (column(reservations, "units"), column(reservations, "sold"))
  var sums = List.filled(records.int_at("items.size"), 0)
  for i, id in column(reservations, named_by) {
    if reservations.text_at("items.{i}.status") == "open" { sums[id - 1] += units[i] - sold[i] }
  }

  expect column(records, "reserved") == sums
}

fn expect_books_to_balance() {
  expect_sums_of_reservations("/banks", named_by: "bank")
  expect_sums_of_reservations("/permits", named_by: "permit")
  expect_sums_of_sales("/banks", named_by: "bank", total: "sold", limit: "released")
  expect_sums_of_sales("/permits", named_by: "permit", total: "covered", limit: "required")
}

test "simultaneous sales don't oversell a bank" {
  with_server(() => {
    open_market()
    create("reg-ida", "/permits", permit_body("p2"))
    expect race([sale("ann", "s1", 60), sale("ann", "s2", 60, permit: 2), sale("ann", "s3", 60)])
      == ["201", "201", "insufficient_credits"]
    expect_books_to_balance()
  })
}

test "simultaneous sales from two banks don't overfill a permit" {
  with_server(() => {
    open_market()
    open_second_bank(total: 9000)
    expect race([sale("ann", "s1", 150), sale("cyd", "s1", 251, bank: 2)])
      == ["201", "over_requirement"]
    expect_books_to_balance()
  })
}

test "a sale that races a freeze is either before it or refused" {
  with_server(() => {
    open_market()
    outcomes = race([sale("ann", "s1", 100), freeze()])
    sold = if outcomes == ["201", "frozen"] { 0 } else { 100 }
    expect sold == 0 or outcomes == ["201", "201"]
    expect balances(1)
      == "frozen passed=1 released=150 available=0 reserved=0 frozen={150 - sold} sold={sold}"
    expect column(caller("ann").get("/banks/1/surveys"), "units") == [150, 150 - sold]
    expect_books_to_balance()
  })
}

test "reservations and sales that race don't share credits, or room in a permit" {
  with_server(() => {
    open_market()
    expect race([reservation("ann", "r1", 60), sale("ann", "s1", 60), reservation("ann", "r2", 60)])
      == ["201", "201", "insufficient_credits"]

    open_second_bank(total: 9000)
    expect race([reservation("ann", "r3", 30), sale("cyd", "s1", 251, bank: 2)])
      == ["201", "over_requirement"]
    expect_books_to_balance()
  })
}

test "simultaneous sales don't oversell a reservation" {
  with_server(() => {
    open_deal()
    expect race([reserved_sale("s1", 25), reserved_sale("s2", 25)]) == ["201", "over_reservation"]
    expect_books_to_balance()
  })
}

test "of a last sale and two cancellations that race, one ends the reservation" {
  with_server(() => {
    open_deal()
    expect race([reserved_sale("s1", 40), cancellation("bob"), cancellation("reg-joe")])
      == ["201", "not_open", "not_open"]
    sold = 40 * count_of("/sales")
    expect balances(1)
      == "active passed=1 released=150 available={150 - sold} reserved=0 frozen=0 sold={sold}"
    expect_books_to_balance()
  })
}

test "what's cancelled during a freeze is frozen, whichever is first" {
  with_server(() => {
    open_deal()
    expect race([cancellation("bob"), freeze()]) == ["201", "201"]
    expect balances(1) == "frozen passed=1 released=150 available=0 reserved=0 frozen=150 sold=0"
  })
}

test "a seller who races being struck off sells before it or is refused" {
  with_server(() => {
    open_market()
    outcomes = race([sale("ann", "s1", 100), amendment("reg-ida", "a1", ["dee"])])
    covered = if outcomes == ["201", "not_seller"] { 0 } else { 100 }
    expect covered == 0 or outcomes == ["201", "201"]

    permit = caller("bob").get("/permits/1")
    expect (permit.json_at("sellers"), permit.int_at("covered")) == (`["dee"]`, covered)
    expect_books_to_balance()
  })
}

test "of a reservation and the striking off of its maker that race, just one is accepted" {
  with_server(() => {
    open_market()
    outcomes = race([reservation("ann", "r1", 40), amendment("reg-ida", "a1", ["dee"])])
    permit = caller("bob").get("/permits/1")
    expect (outcomes, permit.json_at("sellers"), permit.int_at("reserved"))
      == if count_of("/reservations") == 1 {
        (["201", "has_reservation"], `["ann","cyd"]`, 40)
      } else {
        (["201", "not_seller"], `["dee"]`, 0)
      }
  })
}

test "striking off never stops a sale from a reservation that it races" {
  with_server(() => {
    open_deal()
    outcomes = race([amendment("reg-ida", "a1", ["dee"]), reserved_sale("s1", 40)])
    permit = caller("bob").get("/permits/1")
    is_struck_off = permit.json_at("sellers") == `["dee"]`
    expect outcomes == ["201", if is_struck_off { "201" } else { "has_reservation" }]
    expect permit.int_at("covered") == 40
    expect_books_to_balance()
  })
}

test "a repeat that races a newer change of sellers doesn't bring back its list" {
  with_server(() => {
    open_market()
    older = amendment("reg-ida", "a1", ["cyd"])
    expect older.send().status() == 201
    expect race([older, amendment("reg-joe", "a1", ["dee"]), older]) == ["200", "200", "201"]
    expect caller("bob").get("/permits/1").json_at("sellers") == `["dee"]`
  })
}

test "identical writes at once make one record" {
  (write, evidence) = one_of_each_kind()[each(0..8)]
  with_server(() => {
    open_deal()
    before = evidence.count()
    expect race([write, write, write]) == ["200", "200", "201"]
    expect evidence.count() == before + 1
  })
}

test "of different writes that race for a ref, one gets it" {
  with_server(() => {
    bank = Write { by: "reg-ida", path: "/banks", body: bank_body("r") }
    permit = Write { by: "reg-ida", path: "/permits", body: permit_body("r") }
    expect race([bank, permit]) == ["201", "ref_conflict"]
    expect count_of("/banks") + count_of("/permits") == 1
  })
}

test "whatever fails, an acknowledged write survives, and any other is whole or absent" {
  set_time_limit(120s)
  (write, evidence) = one_of_each_kind()[each(0..8)]
  with_server(() => {
    open_deal()
    before = evidence.count()

    // It's sent twice, since a repeat's 200 acknowledges the write too.
    replies = simulate(() => tasks.map_index(2, _ => write.send()))
    power_loss()
    start([])

    expect_books_to_balance()
    is_present = evidence.count() > before
    expect caller("ann").get("/banks/1").int_at("passed") == count_of("/banks/1/surveys")

    again = write.send()
    expect again.status() == if is_present { 200 } else { 201 }
    expect evidence.count() == before + 1
    for reply in replies {
      if reply.end is :status(200 | 201) { expect is_present and again.body == reply.body }
    }
  })
}
