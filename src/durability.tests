// Simultaneous requests, crashes and bad disks (P4, P5 and P6). `simulate` runs a test many times,
// in different orders, and with a different fault each time unless it's given `only: []`.
import tasks
import server/scenarios { Reply, power_loss, start }
import ./client {
  balances, bank_body, caller, create, open_market, pass_body, permit_body, sale_body, survey_body,
  with_server,
}

with scenarios

data Write { by: Text, path: Text, body: Text }

fn Write.send(self) -> Reply { caller(@by).post(@path, @body) }

fn sale(by: Str, ref: Str, units: Int, bank: Int = 1, permit: Int = 1) -> Write {
  Write { by, path: "/sales", body: sale_body(ref, units, bank, permit) }
}

// Each of these works after `open_market`, in any order.
fn one_of_each_kind() -> List<Write> {
  [
    Write { by: "reg-ida", path: "/banks", body: bank_body("b2") },
    Write { by: "reg-ida", path: "/permits", body: permit_body("p2") },
    Write { by: "reg-ida", path: "/banks/1/surveys", body: pass_body("v2", 2) },
    sale("ann", "s1", 100),
  ]
}

// Sends them all at once, and returns each one's error word or status, sorted.
fn race(writes: [Write]) -> List<Text> {
  replies = simulate(only: [], () => tasks.map_index(writes.size, i => writes[i].send()))
  replies
    .map(reply => if reply.status() < 400 { "{reply.status()}" } else { reply.text_at("error") })
    .sorted()
}

fn count_of(path: Str) -> Int { caller("reg-ida").get(path).int_at("items.size") }

// Returns a number from each item of a list.
fn column(list: Reply, name: Str) -> List<Int> {
  List.filled_by(list.int_at("items.size"), i => list.int_at("items.{i}.{name}"))
}

// P4, for each item in the list at `path`.
fn expect_sums_of_sales(path: Str, named_by: Str, total: Str, limit: Str) {
  (sales, records) = (caller("reg-ida").get("/sales"), caller("reg-ida").get(path))
  var sums = List.filled(records.int_at("items.size"), 0)
  for i, id in column(sales, named_by) { sums[id - 1] += sales.int_at("items.{i}.units") }
  expect column(records, total) == sums
  for i, most in column(records, limit) { expect sums[i] <= most }
}

fn expect_books_to_balance() {
  expect_sums_of_sales("/banks", named_by: "bank", total: "sold", limit: "released")
  expect_sums_of_sales("/permits", named_by: "permit", total: "covered", limit: "required")
}

test "simultaneous sales don't oversell a bank" {
  with_server(() => {
    open_market()
    create("reg-ida", "/permits", permit_body("p2"))
    expect race([sale("ann", "s1", 60), sale("ann", "s2", 60, permit: 2), sale("ann", "s3", 60)])
      == ["201", "201", "insufficient_credits"]
    expect_books_to_balance()
  })
}

test "simultaneous sales from two banks don't overfill a permit" {
  with_server(() => {
    open_market()
    create("reg-ida", "/banks", bank_body("b2", sponsor: "cyd", total: 9000))
    create("reg-ida", "/banks/2/surveys", pass_body("v2", 1))
    expect race([sale("ann", "s1", 150), sale("cyd", "s1", 251, bank: 2)])
      == ["201", "over_requirement"]
    expect_books_to_balance()
  })
}

test "a sale that races a freeze is either before it or refused" {
  with_server(() => {
    open_market()
    freeze = Write { by: "reg-ida", path: "/banks/1/surveys", body: survey_body("v2", "fail") }
    outcomes = race([sale("ann", "s1", 100), freeze])
    sold = if outcomes == ["201", "frozen"] { 0 } else { 100 }
    expect sold == 0 or outcomes == ["201", "201"]
    expect balances(1)
      == "frozen passed=1 released=150 available=0 reserved=0 frozen={150 - sold} sold={sold}"
    expect column(caller("ann").get("/banks/1/surveys"), "units") == [150, 150 - sold]
    expect_books_to_balance()
  })
}

test "identical writes at once make one record" {
  write = one_of_each_kind()[each(0..4)]
  with_server(() => {
    open_market()
    before = count_of(write.path)
    expect race([write, write, write]) == ["200", "200", "201"]
    expect count_of(write.path) == before + 1
  })
}

test "of different writes that race for a ref, one gets it" {
  with_server(() => {
    bank = Write { by: "reg-ida", path: "/banks", body: bank_body("r") }
    permit = Write { by: "reg-ida", path: "/permits", body: permit_body("r") }
    expect race([bank, permit]) == ["201", "ref_conflict"]
    expect count_of("/banks") + count_of("/permits") == 1
  })
}

test "whatever fails, an acknowledged write survives, and any other is whole or absent" {
  set_time_limit(120s)
  write = one_of_each_kind()[each(0..4)]
  with_server(() => {
    open_market()
    before = count_of(write.path)

    // It's sent twice, since a repeat's 200 acknowledges the write too.
    replies = simulate(() => tasks.map_index(2, _ => write.send()))
    power_loss()
    start([])

    expect_books_to_balance()
    is_present = count_of(write.path) > before
    expect caller("ann").get("/banks/1").int_at("passed") == count_of("/banks/1/surveys")

    again = write.send()
    expect again.status() == if is_present { 200 } else { 201 }
    expect count_of(write.path) == before + 1
    for reply in replies {
      if reply.end is :status(200 | 201) { expect is_present and again.body == reply.body }
    }
  })
}
