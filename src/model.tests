// Compares the server with a plain model of SPEC.md on long runs of random writes. The model calls
// none of the server's code. It keeps just the accepted writes, and works everything out from them.
import json
import random
import time
import server/scenarios { Reply, kill, start, wait }
import ./client {
  balances, bank_body, caller, everyone, pass_body, permit_body, refusal, sale_body, survey_body,
  with_server,
}

with scenarios

data NewBank { sponsor: Text, watershed: Text, total: Int }
data NewSurvey { bank: Int, result: Text, milestone: Int }
data NewPermit { holder: Text, sellers: List<Text>, watershed: Text, required: Int }
data NewSale { bank: Int, permit: Int, units: Int }
type Action = bank(NewBank) | survey(NewSurvey) | permit(NewPermit) | sale(NewSale)
data Write { by: Text, ref: Text, action: Action }

// ## The model

// `id` counts the records at the write's path. `units` is what a survey moved.
data Record { write: Write, id: Int, at: Text, units: Int }

data Model {
  records: List<Record> = [],
  banks: List<NewBank> = [],
  surveys: List<NewSurvey> = [],
  permits: List<NewPermit> = [],
  sales: List<NewSale> = [],
}

fn Model.passed(self, bank: Int) -> Int {
  @surveys.count(survey => survey.bank == bank and survey.result == "pass")
}

fn Model.is_frozen(self, bank: Int) -> Bool {
  @surveys.last_where(survey => survey.bank == bank)?.result == "fail"
}

// `bank_body` has milestones of 15, 35 and 50 percent.
fn Model.released(self, bank: Int) -> Int {
  @banks[bank - 1].total * [0, 15, 50, 100][@passed(bank)] / 100
}

fn Model.sold(self, bank: Int) -> Int {
  @sales.filter(sale => sale.bank == bank).sum(sale => sale.units)
}

fn Model.covered(self, permit: Int) -> Int {
  @sales.filter(sale => sale.permit == permit).sum(sale => sale.units)
}

fn Model.available(self, bank: Int) -> Int {
  if @is_frozen(bank) { 0 } else { @released(bank) - @sold(bank) }
}

fn Model.answer(self, write: Write) -> Text {
  (exists, may_write) = match write.action {
    :bank(_) | :permit(_) => (true, write.by.starts_with("reg-"))
    :survey(survey) => (survey.bank <= @banks.size, write.by.starts_with("reg-"))
    :sale(sale) => (
      sale.bank <= @banks.size and sale.permit <= @permits.size,
      @banks.get(sale.bank - 1)?.sponsor == write.by,
    )
  }

  if not exists { return "404 not_found" }
  if not may_write { return "403 forbidden" }
  if @records.any(record => record.write == write) { return "200" }
  if @records.any(record => record.write.by == write.by and record.write.ref == write.ref) {
    return "409 ref_conflict"
  }

  match write.action {
    :bank(bank) => parties_answer([bank.sponsor])
    :permit(permit) => parties_answer(permit.sellers + [permit.holder])
    :survey(survey) => @survey_answer(survey)
    :sale(sale) => @sale_answer(sale)
  }
}

fn parties_answer(names: [Text]) -> Text {
  if names.all(name => everyone.has(name) and not name.starts_with("reg-")) {
    "201"
  } else {
    "422 unknown_party"
  }
}

fn Model.survey_answer(self, survey: NewSurvey) -> Text {
  is_next = survey.milestone <= 3 and survey.milestone == @passed(survey.bank) + 1
  if survey.result == "pass" and @is_frozen(survey.bank) { return "409 frozen" }
  if survey.result == "pass" and not is_next { return "409 wrong_milestone" }
  if survey.result == "clear" and not @is_frozen(survey.bank) { return "409 not_frozen" }
  "201"
}

fn Model.sale_answer(self, sale: NewSale) -> Text {
  (bank, permit) = (@banks[sale.bank - 1], @permits[sale.permit - 1])
  if not permit.sellers.has(bank.sponsor) { return "409 not_seller" }
  if @is_frozen(sale.bank) { return "409 frozen" }
  if permit.watershed[..bank.watershed.size] != bank.watershed { return "409 wrong_watershed" }
  if @sold(sale.bank) + sale.units > @released(sale.bank) { return "409 insufficient_credits" }
  if @covered(sale.permit) + sale.units > permit.required { return "409 over_requirement" }
  "201"
}

fn Model.accept(edit self, write: Write, at: Text) {
  var units = 0
  match write.action {
    :bank(bank) => @banks.push(bank)
    :survey(survey) => {
      available_before = @available(survey.bank)
      @surveys.push(survey)
      units = (@available(survey.bank) - available_before).abs()
    }
    :permit(permit) => @permits.push(permit)
    :sale(sale) => @sales.push(sale)
  }

  @records.push(Record { write, id: @records_at(write.path()).size + 1, at, units })
}

fn Model.records_at(self, path: Str) -> List<Record> {
  @records.filter(record => record.write.path() == path)
}

// A record as it now stands: the fields that were sent, and those that the spec adds.
fn Model.json_of(self, record: Record) -> Text {
  id = record.id
  common = json.object().int("id", id).text("by", record.write.by).text("at", record.at)
  added = match record.write.action {
    :bank(_) => common.text("status", if @is_frozen(id) { "frozen" } else { "active" })
      .int("passed", @passed(id))
      .int("released", @released(id))
      .int("available", @available(id))
      .int("reserved", 0)
      .int("frozen", @released(id) - @sold(id) - @available(id))
      .int("sold", @sold(id))
    :survey(survey) => common.text("note", "").int("bank", survey.bank).int("units", record.units)
    :permit(_) => common.int("covered", @covered(id)).int("reserved", 0)
    :sale(sale) => common.text("holder", @permits[sale.permit - 1].holder)
  }

  sorted(record.write.body().trim_suffix("}") + "," + added.finish().trim_prefix("\{"))
}

// Key order is free.
fn sorted(object: Str) -> Text {
  json.sort_keys(object) else panic("it's JSON, with no key twice")
}

fn Model.shows(self, record: Record, name: Text) -> Bool {
  name.starts_with("reg-") or match record.write.action {
    :bank(_) | :survey(_) => true
    :permit(permit) => name == permit.holder or permit.sellers.has(name)
    :sale(sale) => name == record.write.by or name == @permits[sale.permit - 1].holder
  }
}

// ## Random writes

// A choice that's listed twice is twice as likely.
fn pick(edit rng: random.Rng, choices: [Text]) -> Text { choices[rng.below(choices.size)] }

fn random_action(edit rng: random.Rng) -> Action {
  party = pick(edit rng, ["ann", "ann", "ann", "bob", "bob", "eve", "reg-joe"])
  match rng.below(12) {
    0 => :bank(NewBank {
      sponsor: party,
      watershed: pick(edit rng, ["02", "02", "0206", "020600060101"]),
      total: 1 + rng.below(30),
    })
    1 => :permit(NewPermit {
      holder: pick(edit rng, ["bob", "cyd"]),
      sellers: if party == "ann" { ["ann"] } else { [party, "ann"] },
      watershed: pick(edit rng, ["020600060101", "020600060101", "020700100101"]),
      required: 1 + rng.below(15),
    })
    2..=5 => {
      result = pick(edit rng, ["pass", "pass", "pass", "pass", "fail", "clear", "clear"])
      milestone = if result == "pass" { 1 + rng.below(4) } else { 0 }
      :survey(NewSurvey { bank: 1 + rng.below(4), result, milestone })
    }
    else =>
      :sale(NewSale { bank: 1 + rng.below(4), permit: 1 + rng.below(6), units: 1 + rng.below(4) })
  }
}

fn random_write(edit rng: random.Rng, model: Model) -> Write {
  if rng.below(10) == 0 and not model.records.is_empty() {
    return model.records[rng.below(model.records.size)].write
  }

  action = random_action(edit rng)
  usual: List<Text> = if action is :sale(_) {
    ["ann", "ann", "bob"]
  } else {
    ["reg-ida", "reg-joe"]
  }

  by = pick(edit rng, if rng.below(10) == 0 { everyone } else { usual })
  Write { by, ref: "r{rng.below(100)}", action }
}

// ## The server

fn Write.path(self) -> Text {
  match @action {
    :bank(_) => "/banks"
    :survey(survey) => "/banks/{survey.bank}/surveys"
    :permit(_) => "/permits"
    :sale(_) => "/sales"
  }
}

fn Write.body(self) -> Text {
  match @action {
    :bank(bank) => bank_body(@ref, bank.sponsor, bank.watershed, bank.total)
    :survey(survey) if survey.result == "pass" => pass_body(@ref, survey.milestone)
    :survey(survey) => survey_body(@ref, survey.result)
    :permit(permit) =>
      permit_body(@ref, permit.holder, permit.sellers, permit.watershed, permit.required)
    :sale(sale) => sale_body(@ref, sale.units, sale.bank, sale.permit)
  }
}

// Makes a write in both, and compares the whole reply. Returns its status and any error word.
fn compare_write(edit model: Model, write: Write) -> Text {
  sent = Clock.now()
  reply = caller(write.by).post(write.path(), write.body())
  answer = model.answer(write)
  expect answer == if reply.status() < 400 { "{reply.status()}" } else { refusal(reply) }

  if answer == "201" {
    at = reply.text_at("at")
    expect sent - 1s < (time.parse(at) else panic("`at` is a time")) <= Clock.now()
    model.accept(write, at)
  }

  if reply.status() < 400 {
    record =
      model.records.first_where(record => record.write == write) else panic("it was accepted")
    expect sorted(reply.body) == model.json_of(record)
  }

  answer
}

// Compares every page of a list, with its `next`.
fn compare_list(model: Model, name: Text, path: Str) {
  var left = model.records_at(path).filter(record => model.shows(record, name)), after = 0
  loop {
    page = left.first_items(7)
    next = if left.size > 7 { page.last()?.id } else { none }
    expected =
      json.object().raw_list("items", page.map(record => model.json_of(record))).int("next", next)
    expect sorted(caller(name).get("{path}?limit=7&after={after}").body)
      == sorted(expected.finish())
    after = next else return
    left.remove_range(0, 7)
  }
}

// Asks for each record by its id, and for the one after the last.
fn compare_lookups(model: Model, name: Text, path: Str) {
  records = model.records_at(path)
  for record in records {
    reply = caller(name).get("{path}/{record.id}")
    if model.shows(record, name) {
      expect sorted(reply.body) == model.json_of(record)
    } else {
      expect refusal(reply) == "403 forbidden"
    }
  }

  expect refusal(caller(name).get("{path}/{records.size + 1}")) == "404 not_found"
}

test "the server agrees with the model" {
  set_time_limit(120s)
  var answers = Set<Text>()
  seed = each(0..8)
  with_server(() => {
    var rng = random.new(u64(seed)), model = Model {}
    for step in 0..500 {
      answers.add(compare_write(edit model, random_write(edit rng, model)))
      wait(1s)  // so that no two records have the same time
      if step == 250 {
        kill()
        start([])
      }
    }

    for name in everyone {
      for path in ["/banks", "/permits", "/sales"] {
        compare_list(model, name, path)
        compare_lookups(model, name, path)
      }

      for id in 1..=min(model.banks.size, 4) { compare_list(model, name, "/banks/{id}/surveys") }
    }
  })

  // The run was varied enough to mean something. The model has 13 answers in all.
  expect answers.size >= 11
}
