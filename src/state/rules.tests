// These tests break each rule on purpose. The routes never do, so nothing else would notice if one
// were weakened.
import ../bank { Finding, SurveyTerms, survey }
import ../permit { AmendmentTerms }
import ../reservation { Cancellation, Deal, ReservationTerms, cancel, sell_reserved }
import ../sale { SaleTerms }
import ../samples { bank_terms, new_bank, new_permit, stamp_of }
import ../values { Party, Ref, Units }

// Returns the name of the first rule that a change breaks, or "".
fn broken_rule(by: Str, change: fn(edit State) fails Refusal, before: State = market()) -> Text {
  var after = copy before, tx = saved_state.fake_tx(by, Moment.epoch())
  change(edit after)
  saved_state.run_rules(before, after, edit tx)
  if tx.broken_rule is some(rule) { "{rule.text()}" } else { "" }
}

// ## The states that the tests start from

// Ann's bank 1 has released 150 units, and she has sold 10 of them to permit 1. She isn't one of
// permit 2's sellers, and permit 3 is in another watershed.
fn market() -> State {
  var state = State {}
  state.banks.insert(1, survey(new_bank(), :pass(1)).bank)
  state.permits.insert(1, new_permit())
  state.permits.insert(2, new_permit(seller: "cyd"))
  state.permits.insert(3, new_permit(watershed: "020700100101"))
  force_sale(edit state, "ann", "s1", 1)
  force_survey(edit state, "reg-ida", "v1", :pass(2))
  state
}

// The market once its 490 unsold units are frozen.
fn frozen_market() -> State {
  var state = market()
  force_survey(edit state, "reg-ida", "v2", :failure)
  state
}

fn reserved_market() -> State {
  var state = market()
  force_reservation(edit state)
  state
}

fn amended_market() -> State {
  var state = reserved_market()
  strike_off_ann(edit state)
  state
}

// ## Writes that are saved without asking whether they're allowed

fn force_sale(edit state: State, by: Str, ref: Ref, permit_id: Int) {
  id = state.sales.size() + 1
  terms = SaleTerms { ref, bank: 1, permit: permit_id, units: 10 }
  state.sales.insert(id, Sale { terms, stamp: stamp_of(by), holder: "bob" })
  state.banks.put(1, state.bank(1).after_selling(10))
  state.permits.put(permit_id, state.permit(permit_id).after_buying(10))
  state.refs.put((by, ref), :sale(id))
}

fn force_survey(edit state: State, by: Str, ref: Ref, finding: Finding) {
  surveyed = survey(state.bank(1), finding)
  units = if surveyed.verdict is :accepted(moved) { moved } else { 0 }
  record_survey(edit state, finding, units, by, ref)
  state.banks.put(1, surveyed.bank)
}

// Saves a survey, and leaves its bank as it was.
fn record_survey(
  edit state: State,
  finding: Finding,
  units: Units,
  by: Str = "reg-ida",
  ref: Ref = "new",
  key: (Int, Int)? = none,
) {
  (bank_id, id) = key else (1, state.surveys.size() + 1)
  terms = SurveyTerms { ref, finding, note: "" }
  state.surveys.insert((bank_id, id), Survey { terms, stamp: stamp_of(by), units })
  state.refs.put((by, ref), :survey(bank_id, id))
}

// Changes bank 1 as these surveys would, and saves none of them.
fn move_bank(edit state: State, findings: [Finding]) {
  for finding in findings { state.banks.put(1, survey(state.bank(1), finding).bank) }
}

// Reserves 30 units.
fn force_reservation(edit state: State, by: Str = "ann", permit_id: Int = 1, id: Int = 1) {
  terms = ReservationTerms { ref: "r{id}", bank: 1, permit: permit_id, units: 30 }
  state.reservations.insert(id, Reservation(terms, stamp_of(by), "bob"))
  state.banks.put(1, state.bank(1).after_reserving(30))
  state.permits.put(permit_id, state.permit(permit_id).after_reserving(30))
  state.refs.put((by, terms.ref), :reservation(id))
}

fn force_deal(edit state: State, deal: Deal) {
  state.reservations.put(1, deal.reservation)
  state.banks.put(1, deal.bank)
  state.permits.put(1, deal.permit)
}

// Takes 10 units from reservation 1, and saves a sale of them that names `named`.
fn force_reserved_sale(edit state: State, named: Id?) {
  terms = SaleTerms { ref: "s2", bank: 1, permit: 1, units: 10, reservation: named }
  force_deal(edit state, sell_reserved(state.reservation(1), state.bank(1), state.permit(1), terms))
  state.sales.insert(2, Sale { terms, stamp: stamp_of("ann"), holder: "bob" })
  state.refs.put(("ann", "s2"), :sale(2))
}

fn force_cancellation(edit state: State, by: Str) {
  cancellation = Cancellation { ref: "c", stamp: stamp_of(by) }
  force_deal(edit state, cancel(state.reservation(1), state.bank(1), state.permit(1), cancellation))
  state.refs.put((by, "c"), :cancellation(1))
}

fn amendment_to(seller: Party, by: Str = "reg-ida") -> Amendment {
  Amendment { terms: AmendmentTerms { ref: "to-{seller}", sellers: [seller] }, stamp: stamp_of(by) }
}

// Changes permit 1's sellers.
fn force_amendment(edit state: State, amendment: Amendment, id: Int = 1) {
  state.amendments.insert((1, id), amendment)
  move_sellers(edit state, amendment)
  state.refs.put((amendment.stamp.by, amendment.terms.ref), :amendment(1, id))
}

fn move_sellers(edit state: State, amendment: Amendment) {
  state.permits.put(1, state.permit(1).after_amending(amendment))
}

// Changes permit 1's seller to Dee, and then to Cyd.
fn strike_off_ann(edit state: State) {
  force_amendment(edit state, amendment_to("dee"))
  force_amendment(edit state, amendment_to("cyd"), 2)
}

test "the rules allow a sale and a survey" {
  expect broken_rule("ann", state => force_sale(edit state, "ann", "s2", 1)) == ""
  expect broken_rule("reg-joe", state => force_survey(edit state, "reg-joe", "v1", :failure)) == ""
}

// ## History, refs and ids

test "no record is deleted or rewritten" {
  rule = "no record is deleted or rewritten"
  expect broken_rule("reg-ida", state => state.sales.remove(1)) == rule
  expect broken_rule("reg-ida", state => state.surveys.remove((1, 1))) == rule
  expect broken_rule("reg-ida", state => state.refs.remove(("ann", "s1"))) == rule
  expect broken_rule("reg-ida", state => state.permits.remove(2)) == rule
  expect broken_rule("reg-ida", state => state.permits.put(2, new_permit())) == rule
  expect broken_rule("reg-ida", state => state.banks.put(1, new_bank(bank_terms(total: 5)))) == rule
}

test "a cancelled reservation is never reopened" {
  var cancelled = reserved_market()
  force_cancellation(edit cancelled, "bob")
  expect broken_rule("ann", state => {
    state.reservations.remove(1)
    force_reservation(edit state)
  }, cancelled) == "no record is deleted or rewritten"
}

test "each record uses up a ref" {
  rule = "each record uses up a ref"
  expect broken_rule("reg-ida", state => state.banks.insert(2, new_bank())) == rule
  expect broken_rule("reg-ida", state => state.permits.insert(4, new_permit())) == rule
  expect broken_rule("reg-joe", state => force_survey(edit state, "reg-ida", "v2", :failure))
    == rule
  expect broken_rule("ann", state => {
    force_sale(edit state, "ann", "s1", 1)
    state.refs.put(("ann", "s1"), :sale(1))
  }) == rule
}

test "ids count from 1 without gaps" {
  (rule, gap) = ("ids count from 1 without gaps", each(0, 1, -9))
  expected = if gap == 0 { "" } else { rule }
  expect broken_rule("reg-ida", state => {
    state.banks.insert(2 + gap, new_bank())
    state.refs.put(("reg-ida", "b"), :bank(2 + gap))
  }) == expected

  expect broken_rule("reg-ida", state => {
    state.permits.insert(4 + gap, new_permit())
    state.refs.put(("reg-ida", "p"), :permit(4 + gap))
  }) == expected

  expect broken_rule("ann", state => {
    force_sale(edit state, "ann", "s2", 1)
    sale = state.sale(2)
    state.sales.remove(2)
    state.sales.insert(2 + gap, sale)
    state.refs.put(("ann", "s2"), :sale(2 + gap))
  }) == expected
}

test "a reservation takes a ref and the next id, and is never deleted or rewritten" {
  expect broken_rule("ann", state => {
    force_reservation(edit state)
    state.refs.remove(("ann", "r1"))
  }) == "each record uses up a ref"

  expect broken_rule("ann", state => force_reservation(edit state, id: 2))
    == "ids count from 1 without gaps"

  (rule, before) = ("no record is deleted or rewritten", reserved_market())
  for_cyd = Reservation(before.reservation(1).terms, stamp_of("ann"), "cyd")
  expect broken_rule("ann", state => state.reservations.remove(1), before) == rule
  expect broken_rule("ann", state => state.reservations.put(1, for_cyd), before) == rule
}

test "a change of sellers takes a new ref of its caller's, and is never deleted" {
  (rule, before) = ("each record uses up a ref", amended_market())
  expect broken_rule("reg-joe", state => force_amendment(edit state, amendment_to("cyd"))) == rule
  expect broken_rule("reg-ida", state => {
    force_amendment(edit state, amendment_to("dee"), 3)
    state.refs.put(("reg-ida", "to-dee"), :amendment(1, 1))
  }, before) == rule

  expect broken_rule("reg-ida", state => state.amendments.remove((1, 1)), before)
    == "no record is deleted or rewritten"
}

// ## Totals

test "sold and covered move only with a sale" {
  rule = "sold and covered are the sums of their sales"
  expect broken_rule("ann", state => state.banks.put(1, state.bank(1).after_selling(1))) == rule
  expect broken_rule("ann", state => state.permits.put(1, state.permit(1).after_buying(1))) == rule
}

test "a reservation's credits go only to a sale that names it" {
  var before = reserved_market()
  force_reservation(edit before, id: 2)
  expect broken_rule("ann", state => force_reserved_sale(edit state, 1), before) == ""
  expect broken_rule("ann", state => force_reserved_sale(edit state, each(none, 2, 3)), before)
    == "sold and covered are the sums of their sales"
}

test "reserved moves only with what reservations hold" {
  rule = "reserved is what reservations hold"
  expect broken_rule("ann", state => force_reservation(edit state)) == ""
  expect broken_rule("ann", state => state.banks.put(1, state.bank(1).after_reserving(1))) == rule
  expect broken_rule("ann", state => state.permits.put(1, state.permit(1).after_reserving(1)))
    == rule
}

// ## Who may make a write

test "only a regulator registers or surveys" {
  rule = "only a regulator registers or surveys"
  expect broken_rule("ann", state => state.banks.insert(2, new_bank())) == rule
  expect broken_rule("ann", state => state.permits.insert(4, new_permit())) == rule
  expect broken_rule("ann", state => force_survey(edit state, "ann", "v2", :pass(9))) == rule
  finding = each(Finding.pass(3), Finding.failure)
  expect broken_rule("ann", state => state.banks.put(1, survey(state.bank(1), finding).bank))
    == rule
}

test "only a sponsor sells, from an active bank to a permit that may buy from it" {
  rule = "only a sponsor sells, where they may"
  expect broken_rule("cyd", state => force_sale(edit state, "cyd", "s2", 1)) == rule
  expect broken_rule("ann", state => force_sale(edit state, "ann", "s2", each(2, 3))) == rule

  // Nothing is available while a bank is frozen, so the sale has to be written some other way.
  var traded = market()
  force_sale(edit traded, "ann", "s2", 1)
  expect not sales_are_lawful(frozen_market(), traded, "ann")
}

test "only a sponsor reserves, from an active bank for a permit that may buy from it" {
  rule = "only a sponsor reserves, where they may"
  expect broken_rule("cyd", state => force_reservation(edit state, "cyd")) == rule
  expect broken_rule("ann", state => force_reservation(edit state, "ann", each(2, 3))) == rule

  var reserved = market()
  force_reservation(edit reserved)
  expect not reservations_are_lawful(frozen_market(), reserved, "ann")
}

test "a seller who was struck off neither sells nor reserves" {
  (rule, before) = ("only a sponsor sells, where they may", amended_market())
  expect broken_rule("ann", state => force_sale(edit state, "ann", "s2", 1), before) == rule
  expect broken_rule("ann", state => force_reservation(edit state, id: 2), before)
    == "only a sponsor reserves, where they may"

  // `sell_reserved` would refuse her now, so this sale is worked out while she's still listed.
  expect broken_rule("ann", state => {
    state = reserved_market()
    force_reserved_sale(edit state, 1)
    strike_off_ann(edit state)
  }, before) == rule
}

test "a sale's reservation is its maker's, with the same bank and permit" {
  var before = reserved_market()
  force_reservation(edit before, "cyd", id: 2)
  sale = before.sale(1)
  own = SaleTerms { ..sale.terms, reservation: 1 }
  expect may_use_its_reservation(before, "ann", Sale { ..sale, terms: own })

  terms = each(
    SaleTerms { ..own, reservation: 2 },
    SaleTerms { ..own, bank: 2 },
    SaleTerms { ..own, permit: 2 },
  )
  expect not may_use_its_reservation(before, "ann", Sale { ..sale, terms })
}

test "only a party or a regulator cancels, in their own name and with a new ref" {
  (before, by) = (reserved_market(), each("ann", "bob", "reg-joe"))
  expect broken_rule(by, state => force_cancellation(edit state, by), before) == ""
  expect broken_rule("cyd", state => force_cancellation(edit state, "cyd"), before)
    == "only a party or a regulator cancels"

  rule = "each record uses up a ref"
  expect broken_rule("reg-ida", state => force_cancellation(edit state, by), before) == rule
  expect broken_rule(by, state => {
    force_cancellation(edit state, by)
    state.refs.remove((by, "c"))
  }, before) == rule
}

// ## A bank follows its surveys

const follows_surveys = "a bank follows its surveys"

test "without a survey, not even a regulator releases, freezes, unfreezes or takes back" {
  expect broken_rule("reg-ida", state => move_bank(edit state, [each(:pass(3), :failure)]))
    == follows_surveys
  expect broken_rule("reg-ida", state => move_bank(edit state, [:clear]), frozen_market())
    == follows_surveys

  at_first_milestone = survey(new_bank(), :pass(1)).bank.after_selling(10)
  expect broken_rule("reg-ida", state => state.banks.put(1, at_first_milestone)) == follows_surveys
}

test "a new bank is active, and has passed nothing" {
  bank = survey(new_bank(), each(Finding.pass(1), Finding.failure)).bank
  expect broken_rule("reg-ida", state => {
    state.banks.insert(2, bank)
    state.refs.put(("reg-ida", bank.terms.ref), :bank(2))
  }) == follows_surveys
}

// Whether the rules let a survey be saved while its bank changes as `moves` would change it.
fn allows_survey(before: State, finding: Finding, units: Units, moves: [Finding]) -> Bool {
  rule = broken_rule("reg-ida", state => {
    record_survey(edit state, finding, units)
    move_bank(edit state, moves)
  }, before)

  expect rule == "" or rule == follows_surveys
  rule == ""
}

test "a pass is for an active bank's next milestone, and has the units that it released" {
  expect allows_survey(market(), :pass(3), 501, [:pass(3)])
  expect not allows_survey(market(), :pass(3), each(0, 500, 502), [:pass(3)])
  expect not allows_survey(market(), :pass(each(2, 3)), 0, [])
  expect not allows_survey(market(), :pass(3), 501, [:pass(3), :failure])
  expect not allows_survey(frozen_market(), :pass(3), 501, [:clear, :pass(3)])
}

test "a fail freezes its bank, passes nothing, and has the units that it froze" {
  expect allows_survey(market(), :failure, 490, [:failure])
  expect allows_survey(frozen_market(), :failure, 0, [])
  expect not allows_survey(market(), :failure, each(0, 490), [])
  expect not allows_survey(market(), :failure, 500, [:failure])
  expect not allows_survey(market(), :failure, 490, [:pass(3), :failure])
  expect not allows_survey(frozen_market(), :failure, 490, [])
}

test "a clear unfreezes a frozen bank, passes nothing, and has the units that it unfroze" {
  expect allows_survey(frozen_market(), :clear, 490, [:clear])
  expect not allows_survey(frozen_market(), :clear, 0, [:clear])
  expect not allows_survey(frozen_market(), :clear, 490, [])
  expect not allows_survey(frozen_market(), :clear, 490, [:clear, :pass(3)])
  expect not allows_survey(market(), :clear, 0, [])
}

test "a survey is the next one of a bank that exists" {
  (before, key) = (frozen_market(), each((1, 0), (1, 4), (2, 1)))
  expect broken_rule("reg-ida", state => record_survey(edit state, :failure, 0, key: key), before)
    == follows_surveys
}

// ## A permit's sellers follow its changes

const follows_amendments = "sellers move only with a regulator's change"

test "a change of sellers is a regulator's, is its permit's next, and has its effect" {
  to_cyd = amendment_to("cyd")
  expect broken_rule("reg-ida", state => force_amendment(edit state, to_cyd)) == ""
  expect broken_rule("bob", state => force_amendment(edit state, amendment_to("cyd", by: "bob")))
    == follows_amendments
  expect broken_rule("reg-ida", state => force_amendment(edit state, to_cyd, each(0, 2)))
    == follows_amendments
  expect broken_rule("reg-ida", state => {
    force_amendment(edit state, to_cyd)
    move_sellers(edit state, amendment_to("dee"))
  }) == follows_amendments
}

test "without a new change, not even a regulator moves a permit's sellers, forward or back" {
  (before, amendment) = (amended_market(), amendment_to(each("dee", "bob")))
  expect broken_rule("reg-ida", state => move_sellers(edit state, amendment), before)
    == follows_amendments
  expect broken_rule("reg-ida", state => state.permits.put(1, reserved_market().permit(1)), before)
    == follows_amendments
  expect broken_rule("reg-ida", state => {
    state.permits.insert(4, new_permit().after_amending(amendment))
    state.refs.put(("reg-ida", "p"), :permit(4))
  }) == follows_amendments
}
