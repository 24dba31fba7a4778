// Compares the server with a plain model of SPEC.md on long runs of random writes. The model calls
// none of the server's code. It keeps just the accepted writes, and works everything out from them.
import json
import random
import time
import server/scenarios { Reply, kill, start, wait }
import ./client {
  bank_body, caller, cancel_body, everyone, pass_body, permit_body, refusal, reservation_body,
  reserved_sale_body, sale_body, sellers_body, survey_body, tokens_setting, with_server,
}

with scenarios

data NewBank { sponsor: Text, watershed: Text, total: Int }
data NewSurvey { bank: Int, result: Text, milestone: Int }
data NewPermit { holder: Text, sellers: List<Text>, watershed: Text, required: Int }
data NewSellers { permit: Int, sellers: List<Text> }
data NewSale { bank: Int, permit: Int, units: Int, reservation: Int? = none }

type Action =
  | bank(NewBank)
  | survey(NewSurvey)
  | permit(NewPermit)
  | sellers(NewSellers)
  | sale(NewSale)
  | reservation(NewSale)
  | cancel(Int)

data Write { by: Text, ref: Text, action: Action }

// ## The model

// `id` counts the records at the write's path. `units` is what a survey moved.
data Record { write: Write, id: Int, at: Text, units: Int }
data Stamp { by: Text, at: Text }

data Model {
  tokens: List<Text> = everyone,  // the names in TOKENS
  records: List<Record> = [],
  banks: List<NewBank> = [],
  surveys: List<NewSurvey> = [],
  permits: List<NewPermit> = [],
  changes: List<(NewSellers, Stamp)> = [],
  sales: List<NewSale> = [],
  reservations: List<NewSale> = [],
  cancellations: Map<Int, Stamp> = Map(),  // by reservation
}

fn Model.passed(self, bank: Int) -> Int {
  @surveys.count(survey => survey.bank == bank and survey.result == "pass")
}

fn Model.is_frozen(self, bank: Int) -> Bool {
  @surveys.last_where(survey => survey.bank == bank)?.result == "fail"
}

// `bank_body` has milestones of 15, 35 and 50 percent.
fn Model.released(self, bank: Int) -> Int {
  @banks[bank - 1].total * [0, 15, 50, 100][@passed(bank)] / 100
}

fn Model.sold(self, bank: Int) -> Int {
  @sales.filter(sale => sale.bank == bank).sum(sale => sale.units)
}

fn Model.covered(self, permit: Int) -> Int {
  @sales.filter(sale => sale.permit == permit).sum(sale => sale.units)
}

fn Model.latest_change(self, permit: Int) -> (NewSellers, Stamp)? {
  @changes.last_where(change => change.0.permit == permit)
}

fn Model.sellers(self, permit: Int) -> List<Text> {
  if @latest_change(permit) is some((change, _)) {
    change.sellers
  } else {
    @permits[permit - 1].sellers
  }
}

fn Model.sold_from(self, reservation: Int) -> Int {
  @sales.filter(sale => sale.reservation == reservation).sum(sale => sale.units)
}

fn Model.status(self, reservation: Int) -> Text {
  if @cancellations.has(reservation) { return "cancelled" }
  if @sold_from(reservation) == @reservations[reservation - 1].units { "completed" } else { "open" }
}

fn Model.held(self, reservation: Int) -> Int {
  if @status(reservation) != "open" { return 0 }
  @reservations[reservation - 1].units - @sold_from(reservation)
}

fn Model.reserved(self, counts: fn(NewSale) -> Bool) -> Int {
  var sum = 0
  for i, reservation in @reservations {
    if counts(reservation) { sum += @held(i + 1) }
  }

  sum
}

fn Model.reserved_in(self, bank: Int) -> Int { @reserved(it => it.bank == bank) }
fn Model.reserved_for(self, permit: Int) -> Int { @reserved(it => it.permit == permit) }

fn Model.available(self, bank: Int) -> Int {
  if @is_frozen(bank) { 0 } else { @released(bank) - @sold(bank) - @reserved_in(bank) }
}

fn Model.maker_of(self, reservation: Int) -> Text? {
  @banks[(try @reservations.get(reservation - 1)).bank - 1].sponsor
}

fn Model.holder_of(self, reservation: Int) -> Text? {
  @permits[(try @reservations.get(reservation - 1)).permit - 1].holder
}

fn Model.answer(self, write: Write) -> Text {
  (exists, may_write) = match write.action {
    :bank(_) | :permit(_) => (true, write.by.starts_with("reg-"))
    :survey(survey) => (survey.bank <= @banks.size, write.by.starts_with("reg-"))
    :sellers(change) => (change.permit <= @permits.size, write.by.starts_with("reg-"))
    :sale(sale) | :reservation(sale) => (
      sale.bank <= @banks.size
        and sale.permit <= @permits.size
        and not (sale.reservation is some(id) and id > @reservations.size),
      @banks.get(sale.bank - 1)?.sponsor == write.by
        and not (sale.reservation is some(id) and @maker_of(id) != write.by),
    )
    :cancel(id) => (
      id <= @reservations.size,
      write.by.starts_with("reg-") or @maker_of(id) == write.by or @holder_of(id) == write.by,
    )
  }

  if not @tokens.has(write.by) { return "401 unauthorized" }
  if not exists { return "404 not_found" }
  if not may_write { return "403 forbidden" }
  if @records.any(record => record.write == write) { return "200" }
  if @records.any(record => record.write.by == write.by and record.write.ref == write.ref) {
    return "409 ref_conflict"
  }

  match write.action {
    :bank(bank) => @parties_answer([bank.sponsor])
    :permit(permit) => @parties_answer(permit.sellers + [permit.holder])
    :sellers(change) => @change_answer(change)
    :survey(survey) => @survey_answer(survey)
    :sale(sale) | :reservation(sale) => @sale_answer(sale)
    :cancel(id) => if @status(id) == "open" { "201" } else { "409 not_open" }
  }
}

fn Model.parties_answer(self, names: [Text]) -> Text {
  if names.all(name => @tokens.has(name) and not name.starts_with("reg-")) {
    "201"
  } else {
    "422 unknown_party"
  }
}

fn Model.change_answer(self, change: NewSellers) -> Text {
  present = @sellers(change.permit)
  added = change.sellers.filter(name => not present.has(name))
  if @parties_answer(added) != "201" { return "422 unknown_party" }
  for i, reservation in @reservations {
    if reservation.permit == change.permit
        and @status(i + 1) == "open"
        and not change.sellers.any(name => name == @maker_of(i + 1)) {
      return "409 has_reservation"
    }
  }

  only_removes = added.is_empty() and change.sellers.size < present.size
  is_at_limit = @changes.count(earlier => earlier.0.permit == change.permit) >= 100
  if is_at_limit and not only_removes { "409 limit_reached" } else { "201" }
}

fn Model.survey_answer(self, survey: NewSurvey) -> Text {
  is_next = survey.milestone <= 3 and survey.milestone == @passed(survey.bank) + 1
  if survey.result == "pass" and @is_frozen(survey.bank) { return "409 frozen" }
  if survey.result == "pass" and not is_next { return "409 wrong_milestone" }
  if survey.result == "clear" and not @is_frozen(survey.bank) { return "409 not_frozen" }
  "201"
}

fn Model.sale_answer(self, sale: NewSale) -> Text {
  if sale.reservation is some(id) {
    named = @reservations[id - 1]
    if (named.bank, named.permit) != (sale.bank, sale.permit) { return "409 wrong_reservation" }
    if @status(id) != "open" { return "409 not_open" }
  }

  (bank, permit) = (@banks[sale.bank - 1], @permits[sale.permit - 1])
  if not @sellers(sale.permit).has(bank.sponsor) { return "409 not_seller" }
  if @is_frozen(sale.bank) { return "409 frozen" }
  if permit.watershed[..bank.watershed.size] != bank.watershed { return "409 wrong_watershed" }
  if sale.reservation is some(id) {
    return if sale.units > @held(id) { "409 over_reservation" } else { "201" }
  }

  if sale.units > @available(sale.bank) { return "409 insufficient_credits" }
  if @covered(sale.permit) + @reserved_for(sale.permit) + sale.units > permit.required {
    return "409 over_requirement"
  }

  "201"
}

fn Model.accept(edit self, write: Write, at: Text) {
  var units = 0
  match write.action {
    :bank(bank) => @banks.push(bank)
    :survey(survey) => {
      available_before = @available(survey.bank)
      @surveys.push(survey)
      units = (@available(survey.bank) - available_before).abs()
    }
    :permit(permit) => @permits.push(permit)
    :sellers(change) => @changes.push((change, Stamp { by: write.by, at }))
    :sale(sale) => @sales.push(sale)
    :reservation(reservation) => @reservations.push(reservation)
    :cancel(id) => @cancellations[id] = Stamp { by: write.by, at }
  }

  @records.push(Record { write, id: @records_at(write.path()).size + 1, at, units })
}

fn Model.records_at(self, path: Str) -> List<Record> {
  @records.filter(record => record.write.path() == path)
}

// A record as it now stands: the fields that were sent, and those that the spec adds.
fn Model.json_of(self, record: Record) -> Text {
  id = record.id
  var write = record.write
  common = json.object().int("id", id).text("by", record.write.by).text("at", record.at)
  added = match record.write.action {
    :bank(_) => common.text("status", if @is_frozen(id) { "frozen" } else { "active" })
      .int("passed", @passed(id))
      .int("released", @released(id))
      .int("available", @available(id))
      .int("reserved", @reserved_in(id))
      .int("frozen", @released(id) - @sold(id) - @reserved_in(id) - @available(id))
      .int("sold", @sold(id))
    :survey(survey) => common.text("note", "").int("bank", survey.bank).int("units", record.units)
    :permit(permit) => {
      write.action = :permit(NewPermit { ..permit, sellers: @sellers(id) })
      fields = common.int("covered", @covered(id)).int("reserved", @reserved_for(id))
      if @latest_change(id) is some((_, amended)) {
        fields.text("amended_by", amended.by).text("amended_at", amended.at)
      } else {
        fields
      }
    }
    :sellers(change) => return @json_of(@records_at("/permits")[change.permit - 1])
    :sale(sale) => common.text("holder", @permits[sale.permit - 1].holder)
    :reservation(reservation) => {
      fields = common
        .text("holder", @permits[reservation.permit - 1].holder)
        .text("status", @status(id))
        .int("sold", @sold_from(id))

      if @cancellations.get(id) is some(cancelled) {
        fields.text("cancelled_by", cancelled.by).text("cancelled_at", cancelled.at)
      } else {
        fields
      }
    }
    :cancel(reservation) => return @json_of(@records_at("/reservations")[reservation - 1])
  }

  sorted(write.body().trim_suffix("}") + "," + added.finish().trim_prefix("\{"))
}

// Key order is free.
fn sorted(object: Str) -> Text {
  json.sort_keys(object) else panic("it's JSON, with no key twice")
}

fn Model.shows(self, record: Record, name: Text) -> Bool {
  name.starts_with("reg-") or match record.write.action {
    :bank(_) | :survey(_) => true
    :permit(permit) => name == permit.holder or @sellers(record.id).has(name)
    :sale(sale) | :reservation(sale) =>
      name == record.write.by or name == @permits[sale.permit - 1].holder
    :sellers(_) | :cancel(_) => panic("it isn't looked up")
  }
}

// ## Random writes

// A choice that's listed twice is twice as likely.
fn pick(edit rng: random.Rng, choices: [Text]) -> Text { choices[rng.below(choices.size)] }

fn random_sale(edit rng: random.Rng) -> NewSale {
  NewSale { bank: 1 + rng.below(4), permit: 1 + rng.below(6), units: 1 + rng.below(4) }
}

// Few draws would be accepted, so it often looks for one that would.
fn random_reservation(edit rng: random.Rng, model: Model) -> NewSale {
  for _ in 0..rng.below(20) {
    drawn = random_sale(edit rng)
    if drawn.bank <= model.banks.size
        and drawn.permit <= model.permits.size
        and model.sale_answer(drawn) == "201" {
      return drawn
    }
  }

  random_sale(edit rng)
}

// The id of one of the last three reservations, which may well be open, or of the next.
fn recent_reservation(edit rng: random.Rng, model: Model) -> Int {
  max(model.reservations.size + 1 - rng.below(4), 1)
}

fn open_reservation(edit rng: random.Rng, model: Model) -> Int? {
  ids = List.filled_by(model.reservations.size, i => i + 1).filter(id => model.status(id) == "open")
  rng.choice(ids)
}

// It usually has its reservation's bank and permit.
fn random_reserved_sale(edit rng: random.Rng, model: Model) -> NewSale {
  recent = recent_reservation(edit rng, model)
  id = if rng.below(2) == 0 { open_reservation(edit rng, model) else recent } else { recent }
  sale = NewSale { ..random_sale(edit rng), reservation: id }
  named = model.reservations.get(id - 1) else return sale
  if rng.below(5) == 0 { sale } else { NewSale { ..sale, bank: named.bank, permit: named.permit } }
}

// It often tries to strike off the maker of an open reservation, and otherwise tends to list Ann.
fn random_change(edit rng: random.Rng, model: Model, party: Text) -> NewSellers {
  if rng.below(3) == 0 and open_reservation(edit rng, model) is some(id) {
    return NewSellers { permit: model.reservations[id - 1].permit, sellers: ["dee"] }
  }

  other = pick(edit rng, ["ann", "bob", "dee"])
  NewSellers {
    permit: 1 + rng.below(6),
    sellers: if other == party { [party] } else { [other, party] },
  }
}

fn random_action(edit rng: random.Rng, model: Model) -> Action {
  party = pick(edit rng, ["ann", "ann", "ann", "bob", "bob", "eve", "reg-joe"])
  match rng.below(27) {
    0 => :bank(NewBank {
      sponsor: party,
      watershed: pick(edit rng, ["02", "02", "0206", "020600060101"]),
      total: 1 + rng.below(60),
    })
    1 => :permit(NewPermit {
      holder: pick(edit rng, ["bob", "cyd"]),
      sellers: if party == "ann" { ["ann"] } else { [party, "ann"] },
      watershed: pick(edit rng, ["020600060101", "020600060101", "020700100101"]),
      required: 1 + rng.below(30),
    })
    2..=5 => {
      result = pick(edit rng, ["pass", "pass", "pass", "pass", "fail", "clear", "clear"])
      milestone = if result == "pass" { 1 + rng.below(4) } else { 0 }
      :survey(NewSurvey { bank: 1 + rng.below(4), result, milestone })
    }
    6..=11 => :sale(random_sale(edit rng))
    12..=17 => :reservation(random_reservation(edit rng, model))
    18..=21 => :sale(random_reserved_sale(edit rng, model))
    22..=24 => :sellers(random_change(edit rng, model, party))
    else => :cancel(recent_reservation(edit rng, model))
  }
}

fn random_write(edit rng: random.Rng, model: Model) -> Write {
  if rng.below(10) == 0 and not model.records.is_empty() {
    return model.records[rng.below(model.records.size)].write
  }

  action = random_action(edit rng, model)
  usual: List<Text> = match action {
    :sale(_) | :reservation(_) => ["ann", "ann", "bob"]
    :cancel(_) => everyone
    else => ["reg-ida", "reg-joe"]
  }

  by = pick(edit rng, if rng.below(10) == 0 { everyone } else { usual })
  Write { by, ref: "r{rng.below(200)}", action }
}

// ## The server

fn Write.path(self) -> Text {
  match @action {
    :bank(_) => "/banks"
    :survey(survey) => "/banks/{survey.bank}/surveys"
    :permit(_) => "/permits"
    :sellers(change) => "/permits/{change.permit}/sellers"
    :sale(_) => "/sales"
    :reservation(_) => "/reservations"
    :cancel(id) => "/reservations/{id}/cancel"
  }
}

fn Write.body(self) -> Text {
  match @action {
    :bank(bank) => bank_body(@ref, bank.sponsor, bank.watershed, bank.total)
    :survey(survey) if survey.result == "pass" => pass_body(@ref, survey.milestone)
    :survey(survey) => survey_body(@ref, survey.result)
    :permit(permit) =>
      permit_body(@ref, permit.holder, permit.sellers, permit.watershed, permit.required)
    :sellers(change) => sellers_body(@ref, change.sellers)
    :sale(sale) if sale.reservation is some(id) =>
      reserved_sale_body(@ref, sale.units, id, sale.bank, sale.permit)
    :sale(sale) => sale_body(@ref, sale.units, sale.bank, sale.permit)
    :reservation(made) => reservation_body(@ref, made.units, made.bank, made.permit)
    :cancel(_) => cancel_body(@ref)
  }
}

// Makes a write in both, and compares the whole reply. Returns its status and any error word.
fn compare_write(edit model: Model, write: Write) -> Text {
  sent = Clock.now()
  reply = caller(write.by).post(write.path(), write.body())
  answer = model.answer(write)
  expect answer == if reply.status() < 400 { "{reply.status()}" } else { refusal(reply) }

  if answer == "201" {
    at = reply.text_at(match write.action {
      :sellers(_) => "amended_at"
      :cancel(_) => "cancelled_at"
      else => "at"
    })

    expect sent - 1s < (time.parse(at) else panic("`at` is a time")) <= Clock.now()
    model.accept(write, at)
  }

  if reply.status() < 400 {
    record =
      model.records.first_where(record => record.write == write) else panic("it was accepted")
    expect sorted(reply.body) == model.json_of(record)
  }

  answer
}

// Compares every page of a list, with its `next`.
fn compare_list(model: Model, name: Text, path: Str) {
  var left = model.records_at(path).filter(record => model.shows(record, name)), after = 0
  loop {
    page = left.first_items(7)
    next = if left.size > 7 { page.last()?.id } else { none }
    expected =
      json.object().raw_list("items", page.map(record => model.json_of(record))).int("next", next)
    expect sorted(caller(name).get("{path}?limit=7&after={after}").body)
      == sorted(expected.finish())
    after = next else return
    left.remove_range(0, 7)
  }
}

// Asks for each record by its id, and for the one after the last.
fn compare_lookups(model: Model, name: Text, path: Str) {
  records = model.records_at(path)
  for record in records {
    reply = caller(name).get("{path}/{record.id}")
    if model.shows(record, name) {
      expect sorted(reply.body) == model.json_of(record)
    } else {
      expect refusal(reply) == "403 forbidden"
    }
  }

  expect refusal(caller(name).get("{path}/{records.size + 1}")) == "404 not_found"
}

// Each run starts with these, or some would make hardly any sales.
const opening: List<Action> = [
  :bank(NewBank { sponsor: "ann", watershed: "02", total: 200 }),
  :survey(NewSurvey { bank: 1, result: "pass", milestone: 1 }),
  :permit(NewPermit { holder: "bob", sellers: ["ann"], watershed: "020600060101", required: 100 }),
]

test "the server agrees with the model" {
  set_time_limit(120s)
  var answers = Set<Text>()
  seed = each(0..8)
  with_server(() => {
    var rng = random.new(u64(seed)), model = Model {}
    for i, action in opening {
      expect compare_write(edit model, Write { by: "reg-ida", ref: "o{i}", action }) == "201"
    }

    for step in 0..1200 {
      answers.add(compare_write(edit model, random_write(edit rng, model)))
      wait(1s)  // so that no two records have the same time
      if step == 500 {
        kill()
        start([])
      }
    }

    for name in everyone {
      for path in ["/banks", "/permits", "/sales", "/reservations"] {
        compare_list(model, name, path)
        compare_lookups(model, name, path)
      }

      for id in 1..=min(model.banks.size, 4) { compare_list(model, name, "/banks/{id}/surveys") }
    }
  })

  // The run was varied enough to mean something. The model has 17 answers, besides unauthorized and
  // limit_reached.
  expect answers.size >= 15
  expect answers.has("409 has_reservation")
}

// Most of the parties, in any order.
fn random_sellers(edit rng: random.Rng) -> List<Text> {
  var names: List<Text> = ["ann", "bob", "cyd", "dee"]
  rng.shuffle(edit names)
  names.truncate(4 - rng.below(2) * rng.below(4))
  names
}

test "the server agrees with the model on one permit's changes, as TOKENS changes and past their limit" {
  set_time_limit(120s)
  var answers = Set<Text>(), model = Model {}
  seed = each(0..4)
  with_server(() => {
    var rng = random.new(u64(seed))
    for i, action in opening {
      expect compare_write(edit model, Write { by: "reg-ida", ref: "o{i}", action }) == "201"
    }

    for step in 0..400 {
      if step % 20 == 0 {
        absent = pick(edit rng, ["ann", "cyd", "dee", "nobody", "nobody"])
        model.tokens = everyone.filter(name => name != absent)
        kill()
        start([tokens_setting(model.tokens)])
      }

      (by, action): (Text, Action) = match rng.below(8) {
        0 => ("ann", :reservation(NewSale { bank: 1, permit: 1, units: 1 }))
        1 | 2 => ("reg-joe", :cancel(open_reservation(edit rng, model) else 1))
        else => ("reg-ida", :sellers(NewSellers { permit: 1, sellers: random_sellers(edit rng) }))
      }

      answers.add(compare_write(edit model, Write { by, ref: "r{step}", action }))
    }
  })

  expect ["422 unknown_party", "409 has_reservation", "409 limit_reached"].all(
    it => answers.has(it)
  )
  expect model.changes.size > 100
}
