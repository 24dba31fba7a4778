// Compares the server with a plain model of SPEC.md on long runs of random writes. The model calls
// none of the server's code. It keeps just the accepted writes, and works everything out from them.
import json
import random
import server/scenarios { kill, start }
import ./client {
  balances, bank_body, caller, everyone, pass_body, permit_body, refusal, sale_body, survey_body,
  with_server,
}

with scenarios

data NewBank { sponsor: Text, watershed: Text, total: Int }
data NewSurvey { bank: Int, result: Text, milestone: Int }
data NewPermit { holder: Text, sellers: List<Text>, watershed: Text, required: Int }
data NewSale { bank: Int, permit: Int, units: Int }
type Action = bank(NewBank) | survey(NewSurvey) | permit(NewPermit) | sale(NewSale)
data Write { by: Text, ref: Text, action: Action }

// ## The model

data Model {
  accepted: List<Write> = [],
  banks: List<NewBank> = [],
  surveys: List<NewSurvey> = [],
  permits: List<NewPermit> = [],
  sales: List<NewSale> = [],
}

fn Model.passed(self, bank: Int) -> Int {
  @surveys.count(survey => survey.bank == bank and survey.result == "pass")
}

fn Model.is_frozen(self, bank: Int) -> Bool {
  @surveys.last_where(survey => survey.bank == bank)?.result == "fail"
}

// `bank_body` has milestones of 15, 35 and 50 percent.
fn Model.released(self, bank: Int) -> Int {
  @banks[bank - 1].total * [0, 15, 50, 100][@passed(bank)] / 100
}

fn Model.sold(self, bank: Int) -> Int {
  @sales.filter(sale => sale.bank == bank).sum(sale => sale.units)
}

fn Model.covered(self, permit: Int) -> Int {
  @sales.filter(sale => sale.permit == permit).sum(sale => sale.units)
}

fn Model.balances(self, bank: Int) -> Text {
  unsold = @released(bank) - @sold(bank)
  (status, available) = if @is_frozen(bank) { ("frozen", 0) } else { ("active", unsold) }
  "{status} passed={@passed(bank)} released={@released(bank)} available={available} "
    + "frozen={unsold - available} sold={@sold(bank)}"
}

fn Model.answer(self, write: Write) -> Text {
  (exists, may_write) = match write.action {
    :bank(_) | :permit(_) => (true, write.by.starts_with("reg-"))
    :survey(survey) => (survey.bank <= @banks.size, write.by.starts_with("reg-"))
    :sale(sale) => (
      sale.bank <= @banks.size and sale.permit <= @permits.size,
      @banks.get(sale.bank - 1)?.sponsor == write.by,
    )
  }

  if not exists { return "404 not_found" }
  if not may_write { return "403 forbidden" }
  if @accepted.has(write) { return "200" }
  if @accepted.any(earlier => earlier.by == write.by and earlier.ref == write.ref) {
    return "409 ref_conflict"
  }

  match write.action {
    :bank(bank) => parties_answer([bank.sponsor])
    :permit(permit) => parties_answer(permit.sellers + [permit.holder])
    :survey(survey) => @survey_answer(survey)
    :sale(sale) => @sale_answer(sale)
  }
}

fn parties_answer(names: [Text]) -> Text {
  if names.all(name => everyone.has(name) and not name.starts_with("reg-")) {
    "201"
  } else {
    "422 unknown_party"
  }
}

fn Model.survey_answer(self, survey: NewSurvey) -> Text {
  is_next = survey.milestone <= 3 and survey.milestone == @passed(survey.bank) + 1
  if survey.result == "pass" and @is_frozen(survey.bank) { return "409 frozen" }
  if survey.result == "pass" and not is_next { return "409 wrong_milestone" }
  if survey.result == "clear" and not @is_frozen(survey.bank) { return "409 not_frozen" }
  "201"
}

fn Model.sale_answer(self, sale: NewSale) -> Text {
  (bank, permit) = (@banks[sale.bank - 1], @permits[sale.permit - 1])
  if not permit.sellers.has(bank.sponsor) { return "409 not_seller" }
  if @is_frozen(sale.bank) { return "409 frozen" }
  if permit.watershed[..bank.watershed.size] != bank.watershed { return "409 wrong_watershed" }
  if @sold(sale.bank) + sale.units > @released(sale.bank) { return "409 insufficient_credits" }
  if @covered(sale.permit) + sale.units > permit.required { return "409 over_requirement" }
  "201"
}

fn Model.accept(edit self, write: Write) {
  @accepted.push(write)
  match write.action {
    :bank(bank) => @banks.push(bank)
    :survey(survey) => @surveys.push(survey)
    :permit(permit) => @permits.push(permit)
    :sale(sale) => @sales.push(sale)
  }
}

// The ids of the permits and of the sales that this caller sees.
fn Model.seen_by(self, name: Text) -> (List<Int>, List<Int>) {
  var permits = List<Int>(), sales = List<Int>()
  for i, permit in @permits {
    if name.starts_with("reg-") or (permit.sellers + [permit.holder]).has(name) {
      permits.push(i + 1)
    }
  }

  for i, sale in @sales {
    parties = [@banks[sale.bank - 1].sponsor, @permits[sale.permit - 1].holder]
    if name.starts_with("reg-") or parties.has(name) { sales.push(i + 1) }
  }

  (permits, sales)
}

// ## Random writes

// A choice that's listed twice is twice as likely.
fn pick(edit rng: random.Rng, choices: [Text]) -> Text { choices[rng.below(choices.size)] }

fn random_action(edit rng: random.Rng) -> Action {
  party = pick(edit rng, ["ann", "ann", "ann", "bob", "bob", "eve", "reg-joe"])
  match rng.below(12) {
    0 => :bank(NewBank {
      sponsor: party,
      watershed: pick(edit rng, ["02", "02", "0206", "020600060101"]),
      total: 1 + rng.below(30),
    })
    1 => :permit(NewPermit {
      holder: pick(edit rng, ["bob", "cyd"]),
      sellers: if party == "ann" { ["ann"] } else { [party, "ann"] },
      watershed: pick(edit rng, ["020600060101", "020600060101", "020700100101"]),
      required: 1 + rng.below(15),
    })
    2..=5 => {
      result = pick(edit rng, ["pass", "pass", "pass", "pass", "fail", "clear", "clear"])
      milestone = if result == "pass" { 1 + rng.below(4) } else { 0 }
      :survey(NewSurvey { bank: 1 + rng.below(4), result, milestone })
    }
    else =>
      :sale(NewSale { bank: 1 + rng.below(4), permit: 1 + rng.below(6), units: 1 + rng.below(4) })
  }
}

fn random_write(edit rng: random.Rng, model: Model) -> Write {
  if rng.below(10) == 0 and not model.accepted.is_empty() {
    return model.accepted[rng.below(model.accepted.size)]
  }

  action = random_action(edit rng)
  usual: List<Text> = if action is :sale(_) {
    ["ann", "ann", "bob"]
  } else {
    ["reg-ida", "reg-joe"]
  }

  by = pick(edit rng, if rng.below(10) == 0 { everyone } else { usual })
  Write { by, ref: "r{rng.below(100)}", action }
}

// ## The server

fn server_answer(write: Write) -> Text {
  ref = write.ref
  (path, body): (Text, Text) = match write.action {
    :bank(bank) => ("/banks", bank_body(ref, bank.sponsor, bank.watershed, bank.total))
    :survey(survey) => (
      "/banks/{survey.bank}/surveys",
      if survey.result == "pass" {
        pass_body(ref, survey.milestone)
      } else {
        survey_body(ref, survey.result)
      },
    )
    :permit(permit) => (
      "/permits",
      permit_body(ref, permit.holder, permit.sellers, permit.watershed, permit.required),
    )
    :sale(sale) => ("/sales", sale_body(ref, sale.units, sale.bank, sale.permit))
  }

  reply = caller(write.by).post(path, body)
  if reply.status() < 400 { "{reply.status()}" } else { refusal(reply) }
}

// Follows a list's pages to its end.
fn all_ids(name: Str, path: Str) -> List<Int> {
  var ids = List<Int>()
  loop {
    page = json.parse(caller(name).get("{path}?limit=7&after={ids.last() else 0}").body)
    for item in page.at("items").items() { ids.push(item.at("id").int()) }
    next = page.at("next").opt_int() else return ids
    expect ids.last() == next
  }
}

test "the server agrees with the model" {
  set_time_limit(120s)
  var answers = Set<Text>()
  seed = each(0..8)
  with_server(() => {
    var rng = random.new(u64(seed)), model = Model {}
    for step in 0..500 {
      write = random_write(edit rng, model)
      answer = model.answer(write)
      expect server_answer(write) == answer
      if answer == "201" { model.accept(write) }
      answers.add(answer)
      if step == 250 {
        kill()
        start([])
      }
    }

    for id in 1..=model.banks.size { expect balances(id) == model.balances(id) }
    for id in 1..=model.permits.size {
      expect caller("reg-ida").get("/permits/{id}").int_at("covered") == model.covered(id)
    }

    for name in everyone {
      expect (all_ids(name, "/permits"), all_ids(name, "/sales")) == model.seen_by(name)
    }
  })

  // The run was varied enough to mean something. The model has 13 answers in all.
  expect answers.size >= 11
}
