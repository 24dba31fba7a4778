// Starts the real server on a simulated network, disk and clock, and calls it as a client would.
import json
import server/scenarios { Reply, TestClient, as_user }
import ./main

pub const everyone: List<Text> = ["reg-ida", "reg-joe", "ann", "bob", "cyd", "dee"]

pub fn token_of(name: Str) -> Text { "token-of-{name}-0123456789" }

pub fn tokens_setting(names: [Text]) -> Text {
  "TOKENS={names.map(name => "{name}:{token_of(name)}").join(",")}"
}

pub fn with_server(scene: fn()) {
  scenarios.run(main.main, settings: [tokens_setting(everyone)], scene)
}

pub fn caller(name: Str) -> TestClient {
  as_user(name).with_header("authorization", "Bearer {token_of(name)}")
}

// Returns an error's status and word, having checked that it holds nothing else.
pub fn refusal(reply: Reply) -> Text {
  expect reply.header("content-type") == "application/json"
  expect reply.body == "\{\"error\":\"{reply.text_at("error")}\"}"
  "{reply.status()} {reply.text_at("error")}"
}

pub fn bank_body(
  ref: Str,
  sponsor: Str = "ann",
  watershed: Str = "02060006",
  total: Int = 1001,
) -> Text {
  milestones = `[{"name":"Easement","percent":15},{"name":"Planting","percent":35},`
    + `{"name":"Year five","percent":50}]`

  json.object()
    .text("ref", ref)
    .text("name", "Heron Marsh")
    .text("sponsor", sponsor)
    .text("watershed", watershed)
    .int("total", total)
    .raw("milestones", milestones)
    .finish()
}

pub fn pass_body(ref: Str, milestone: Int) -> Text {
  json.object().text("ref", ref).text("result", "pass").int("milestone", milestone).finish()
}

pub fn survey_body(ref: Str, result: Str) -> Text {
  json.object().text("ref", ref).text("result", result).finish()
}

pub fn permit_body(
  ref: Str,
  holder: Str = "bob",
  sellers: [Text] = ["ann"],
  watershed: Str = "020600060101",
  required: Int = 400,
) -> Text {
  json.object()
    .text("ref", ref)
    .text("holder", holder)
    .text("watershed", watershed)
    .int("required", required)
    .texts("sellers", sellers)
    .finish()
}

pub fn sellers_body(ref: Str, sellers: [Text]) -> Text {
  json.object().text("ref", ref).texts("sellers", sellers).finish()
}

fn trade_fields(ref: Str, units: Int, bank: Int, permit: Int) -> json.Writer {
  json.object().text("ref", ref).int("bank", bank).int("permit", permit).int("units", units)
}

// For a test that sends the same body to /sales and to /reservations.
pub fn trade_body(ref: Str, units: Int, bank: Int = 1, permit: Int = 1) -> Text {
  trade_fields(ref, units, bank, permit).finish()
}

pub fn sale_body(ref: Str, units: Int, bank: Int = 1, permit: Int = 1) -> Text {
  trade_body(ref, units, bank, permit)
}

pub fn reservation_body(ref: Str, units: Int, bank: Int = 1, permit: Int = 1) -> Text {
  trade_body(ref, units, bank, permit)
}

pub fn reserved_sale_body(
  ref: Str,
  units: Int,
  reservation: Int = 1,
  bank: Int = 1,
  permit: Int = 1,
) -> Text {
  trade_fields(ref, units, bank, permit).int("reservation", reservation).finish()
}

pub fn cancel_body(ref: Str) -> Text { json.object().text("ref", ref).finish() }

// Makes a write that has to succeed.
pub fn create(name: Str, path: Str, body: Str) {
  expect caller(name).post(path, body).status() == 201
}

pub fn balances(bank_id: Int) -> Text {
  bank = caller("dee").get("/banks/{bank_id}")
  counts = ["passed", "released", "available", "reserved", "frozen", "sold"].map(
    name => "{name}={bank.int_at(name)}"
  )
  "{bank.text_at("status")} {counts.join(" ")}"
}

// Ann's bank 1 has 150 units available, and she may sell to Bob's permit 1, which requires 400.
pub fn open_market() {
  create("reg-ida", "/banks", bank_body("b1"))
  create("reg-ida", "/permits", permit_body("p1", sellers: ["ann", "cyd"]))
  create("reg-ida", "/banks/1/surveys", pass_body("v1", 1))
}

// After `open_market`, this adds bank 2, with 15% of its total available.
pub fn open_second_bank(sponsor: Str = "cyd", total: Int = 1001) {
  create("reg-ida", "/banks", bank_body("b2", sponsor, total: total))
  create("reg-ida", "/banks/2/surveys", pass_body("b2-v1", 1))
}
