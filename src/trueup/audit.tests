// Runs generated histories past an auditor, who keeps separate books from the events alone.
// After each event, the ledger's outcome and statement have to match the rules in README.md and
// NOTES.md.
import random
import ./account { Amounts }
import ./events {
  Event, Kind, NewMold, NewPart, Outcome, Posting, PriceChange, Refusal, Replacement,
}
import ./helpers
import ./ledger { Ledger }
import ./replacement { Reason }
import ./statement { AccountLine, MoldLine, PartLine, Statement }
import ./units { Price, Unit, Yen }

// The world is small, so that parts often share molds, and molds often wear out or are paid off.
type MoldName = m | n | o
type Customer = aoba | kita | sora
type PartName = a | b | c | d | e
type Slip = x | y | z  // the id of a reject, a scrap, a replacement or a payment
type Pieces = Int where 0 <= it <= 1500
type Money = Int where 0 <= it <= 5000
type Life = Int where 1 <= it <= 4000
type BaseSen = Int where 0 <= it <= 20_000
type CapSen = Int where 0 <= it <= 300
type Molds = Set<MoldName>

type Move =
  | mold(MoldName, Life, Map<Customer, Money>)
  | add(PartName, Customer, BaseSen, Pieces, Molds)
  | ship(PartName, Pieces)
  | reject(shipment: u8, percent: Percent, slip: Slip?)
  | scrap(PartName, Pieces, Slip?)
  | forecast(PartName, Pieces)
  | cost(MoldName, Customer, Money)
  | redesign(PartName, Molds, BaseSen?)
  | discontinue(PartName)
  | replace(MoldName, Money, Life?, Slip?)
  | cap(MoldName, Customer, CapSen?)
  | pay(MoldName, Customer, Money?, Slip)
  | round(Customer, Unit)

type Percent = Int where 0 <= it <= 110

data Design {
  name: Text,
  customer: Text,
  base_sen: Int,
  forecast: Int,
  molds: List<Text>,
  is_active: Bool = true,
}

data Delivery { part: Text, customer: Text, good: Int, rates: Map<Text, Int> }
data Tool { rated_life: Int, pressed: Int = 0, maker_paid: Int = 0 }

// Rates are in sen, and the rest is in yen.
data Tab {
  mold: Text,
  customer: Text,
  agreed: Int,
  replacements: Int = 0,
  paid: Int = 0,
  surcharges: Int = 0,
  lump_sums: Int = 0,
  payments: Int = 0,
  true_ups: Int = 0,
  history: List<Charge> = [],
  rate: Int = 0,
  cap: CapSen? = none,
  was_used: Bool = false,
}

fn Tab.owed(self) -> Int { @agreed + @replacements - @paid }

data TabName { mold: Text, customer: Text }

fn Tab.name(self) -> TabName { TabName { mold: @mold, customer: @customer } }

fn tabs_of(customer: Str, molds: [Text]) -> List<TabName> {
  molds.map(mold => TabName { mold, customer })
}

// What one event billed, less any credit for its rejects since, and the cost as it stood then.
data Charge { shipment: Text?, billed: Int, cost: Int }

// What the customer would have paid by now if their rejects had never been billed.
fn Tab.replay(self) -> Int {
  var paid = 0
  for charge in @history { paid = min(paid + charge.billed, charge.cost) }
  paid
}

// Takes a credit off the shipment's own bill, and returns how much less that leaves paid today.
fn Tab.unbill(edit self, shipment: Text?, credit: Int) -> Int {
  at = @history.find_where(charge => charge.shipment == shipment) else panic("it was billed")
  @history[at].billed -= credit

  // Fractions carry over, so a credit can include a yen that an earlier shipment was billed.
  overdrawn = max(-@replay(), 0)
  @history[at].billed += overdrawn
  @history[0].billed -= overdrawn
  @paid - @replay()
}

// What becomes of the balance that an event leaves.
type Rest = waits | lump_sum | true_up

// Brings the tab up to date, when its good pieces have earned this many sen in all. `shipment` is
// the one that was just made or rejected, if any.
fn Tab.settle(edit self, earned: Int, payment: Yen, rest: Rest, shipment: Text?) -> Amounts {
  var moved = Amounts { payment }
  @payments += payment
  @paid += payment
  if earned / 100 >= @surcharges {
    moved.surcharge = earned / 100 - @surcharges
    @paid += moved.surcharge
  } else {
    moved.reject_credit = @surcharges - earned / 100
    paid_back = @unbill(shipment, moved.reject_credit)
    moved.already_refunded = moved.reject_credit - paid_back
    @paid -= paid_back
  }

  @surcharges = earned / 100
  moved.refund = max(-@owed(), 0)
  if rest is :lump_sum { moved.lump_sum = max(@owed(), 0) }
  if rest is :true_up { moved.true_up = max(@owed(), 0) }
  @lump_sums += moved.lump_sum
  @true_ups += moved.true_up
  @paid += moved.lump_sum + moved.true_up - moved.refund
  @history.push(Charge {
    shipment,
    billed: moved.surcharge + moved.lump_sum + moved.true_up + payment,
    cost: @agreed + @replacements,
  })

  moved
}

data Auditor {
  books: Ledger = Ledger.new(),
  designs: List<Design> = [],
  deliveries: List<Delivery> = [],
  tabs: List<Tab> = [],
  tools: Map<Text, Tool> = Map(),
  quoted: Map<Text, Int> = Map(),
  slips: List<(Kind, Slip?)> = [],
  in_whole_yen: Set<Text> = Set(),
}

fn Auditor.active(self, name: Str) -> Int? {
  @designs.find_where(d => d.name == name and d.is_active)
}

fn Auditor.why_inactive(self, name: Str) -> Refusal {
  if @designs.any(d => d.name == name) { :discontinued(name) } else { :unknown(:part, name) }
}

// Why this design can't be pressed, if it can't.
fn Auditor.missing_share(self, design: Design) -> Refusal? {
  mold = try design.molds.first_where(mold => @find_tab(mold, design.customer) is none)
  @why_no_tab(mold, design.customer)
}

fn Auditor.why_no_tab(self, mold: Str, customer: Str) -> Refusal {
  if @tools.has(mold) { :no_share(mold, customer) } else { :unknown(:mold, mold) }
}

fn Auditor.find_tab(self, mold: Str, customer: Str) -> Int? {
  @tabs.find_where(tab => tab.mold == mold and tab.customer == customer)
}

fn Auditor.users(self, tab: Tab) -> List<Design> {
  @designs.filter(d => d.is_active and d.customer == tab.customer and d.molds.has(tab.mold))
}

fn Auditor.good(self, design: Design) -> Int {
  @deliveries.sum(d => if d.part == design.name { d.good } else { 0 })
}

fn Auditor.left_to_ship(self, design: Design) -> Int { max(design.forecast - @good(design), 0) }

fn Auditor.remaining(self, tab: Tab) -> Int { @users(tab).sum(d => @left_to_ship(d)) }

fn Auditor.rates(self, design: Design) -> Map<Text, Int> {
  tabs = @tabs.filter(tab => tab.customer == design.customer and design.molds.has(tab.mold))
  Map.of(tabs, tab => (tab.mold, if tab.owed() > 0 { tab.rate } else { 0 }))
}

// The exact surcharge, in sen, on the good pieces.
fn Auditor.earned(self, tab: Tab) -> Int {
  @deliveries
    .filter(d => d.customer == tab.customer)
    .sum(d => d.good * (d.rates.get(tab.mold) else 0))
}

// The rate that a forecast of this many more pieces would give.
fn Auditor.rate_over(self, tab: Tab, pieces: Int) -> Int {
  (tab.owed() * 100 - @earned(tab) % 100).ceil_div(pieces)
}

// The rate that the pieces which this event rejects had carried for the tab's mold.
fn Auditor.carried(self, event: Event, tab: Tab) -> Int {
  :reject(rejection) = event else return 0
  delivery = @deliveries[rejection.shipment.to_int() else panic("a shipment's id is its position")]
  if delivery.customer == tab.customer { delivery.rates.get(tab.mold) else 0 } else { 0 }
}

fn names(molds: Molds) -> List<Text> { molds.map(mold => "{mold.name}") }

fn id_on(slip: Slip?) -> Text? { slip.map(known => "{known.name}") }

// Why this slip can't be entered, if it has been already.
fn Auditor.repeated(self, kind: Kind, slip: Slip?) -> Refusal? {
  id = try id_on(slip)
  if @slips.has((kind, slip)) { Refusal.duplicate(kind, id) } else { none }
}

fn Auditor.refuses(edit self, event: Event, reason: Refusal) {
  expect @books.record(event) fails reason
  @compare_statements()
}

fn Auditor.play(edit self, move: Move) {
  match move {
    :mold(mold, life, costs) => @add_mold(mold.name, life, costs)
    :add(part, customer, base_sen, forecast, molds) => @add_design(Design {
      name: part.name,
      customer: customer.name,
      base_sen,
      forecast,
      molds: names(molds),
    })
    :ship(part, pieces) => @ship(part.name, pieces)
    :reject(number, percent, slip) => @reject(number, percent, slip)
    :scrap(part, pieces, slip) => @scrap(part.name, pieces, slip)
    :forecast(part, pieces) => {
      @revise(part, helpers.forecast(part.name, pieces), design => design.forecast = pieces)
    }
    :cost(mold, customer, money) => @agree(mold.name, customer.name, money)
    :redesign(part, molds, base_sen) => {
      event = helpers.redesign(part.name, names(molds), base_sen.map(sen => Price.units(sen)))
      @revise(part, event, design => {
        design.molds = names(molds)
        if base_sen is some(sen) { design.base_sen = sen }
      })
    }
    :discontinue(part) =>
      @revise(part, helpers.discontinue(part.name), design => design.is_active = false)
    :replace(mold, money, life, slip) => @replace_mold(mold.name, money, life, slip)
    :cap(mold, customer, most) => @set_cap(mold.name, customer.name, most)
    :pay(mold, customer, money, slip) => @pay(mold.name, customer.name, money, slip)
    :round(customer, to) => @set_rounding(customer.name, to)
  }
}

fn Auditor.add_mold(edit self, mold: Str, rated_life: Life, shares: Map<Customer, Money>) {
  var new = NewMold { id: mold, rated_life, costs: Map() }
  for customer, money in shares { new.costs[customer.name] = money }
  if @tools.has(mold) { return @refuses(:mold(new), :duplicate(:mold, mold)) }

  @tools[mold] = Tool { rated_life }
  for customer, agreed in new.costs { @tabs.push(Tab { mold, customer, agreed }) }
  @audit(:mold(new))
}

fn Auditor.add_design(edit self, design: Design) {
  event = Event.part(NewPart {
    id: design.name,
    customer: design.customer,
    base_price: Price.units(design.base_sen),
    forecast: design.forecast,
    molds: Set.of(design.molds),
  })

  if @designs.any(d => d.name == design.name) {
    return @refuses(event, :duplicate(:part, design.name))
  }

  if @missing_share(design) is some(reason) { return @refuses(event, reason) }
  @designs.push(design)
  @audit(event, respread: tabs_of(design.customer, design.molds))
}

fn Auditor.agree(edit self, mold: Str, customer: Str, agreed: Money) {
  event = helpers.cost(mold, customer, agreed)
  if not @tools.has(mold) { return @refuses(event, :unknown(:mold, mold)) }
  if @find_tab(mold, customer) is some(index) {
    @tabs[index].agreed = agreed
  } else {
    @tabs.push(Tab { mold, customer, agreed })
  }

  @audit(event, respread: [TabName { mold, customer }])
}

fn Auditor.ship(edit self, part: Str, pieces: Int) {
  event = helpers.ship("{@deliveries.size}", part, pieces)
  design = @designs[@active(part) else return @refuses(event, @why_inactive(part))]
  @deliveries.push(Delivery {
    part,
    customer: design.customer,
    good: pieces,
    rates: @rates(design),
  })

  for mold in design.molds { @tools[mold].pressed += pieces }
  @audit(event)
}

fn Auditor.reject(edit self, number: u8, percent: Percent, slip: Slip?) {
  if @deliveries.is_empty() {
    return @refuses(helpers.reject("0", 1, id_on(slip)), :unknown(:shipment, "0"))
  }

  index = Int(number) % @deliveries.size
  good = @deliveries[index].good
  pieces = good * percent / 100
  event = helpers.reject("{index}", pieces, id_on(slip))
  if @repeated(:reject, slip) is some(reason) { return @refuses(event, reason) }
  if pieces > good { return @refuses(event, :too_many_rejects("{index}", good)) }
  @slips.push((:reject, slip))
  if @active(@deliveries[index].part) is some(at) and @leaves_rejects_out(@designs[at]) {
    @designs[at].forecast = min(@designs[at].forecast, @good(@designs[at]) - pieces)
  }

  @deliveries[index].good -= pieces
  @audit(event)
}

// Whether rejected pieces would stay out of this design's forecast.
fn Auditor.leaves_rejects_out(self, design: Design) -> Bool {
  @tabs
    .filter(tab => tab.customer == design.customer and design.molds.has(tab.mold))
    .any(tab => @remaining(tab) == 0 and (tab.owed() > 0 or @good(design) > design.forecast))
}

fn Auditor.scrap(edit self, part: Str, pieces: Pieces, slip: Slip?) {
  event = helpers.scrap(part, pieces, id_on(slip))
  if @repeated(:scrap, slip) is some(reason) { return @refuses(event, reason) }
  index = @active(part) else return @refuses(event, @why_inactive(part))
  @slips.push((:scrap, slip))
  for mold in @designs[index].molds { @tools[mold].pressed += pieces }
  @audit(event)
}

fn Auditor.revise(edit self, part: PartName, event: Event, change: fn(edit Design)) {
  index = @active(part.name) else return @refuses(event, @why_inactive(part.name))
  before = copy @designs[index]
  var after = copy before
  change(edit after)
  if @missing_share(after) is some(reason) { return @refuses(event, reason) }
  @designs[index] = after
  @audit(event, respread: tabs_of(before.customer, before.molds + after.molds))
}

fn Auditor.replace_mold(edit self, mold: Str, money: Money, new_life: Life?, slip: Slip?) {
  event = helpers.worn_out(mold, money, new_life, id_on(slip))
  if @repeated(:replace, slip) is some(reason) { return @refuses(event, reason) }
  if not @tools.has(mold) { return @refuses(event, :unknown(:mold, mold)) }

  remaining = @tabs.filter(tab => tab.mold == mold).sum(tab => @remaining(tab))
  used = @tools[mold].pressed
  life = @tools[mold].rated_life
  if remaining == 0 and money != 0 and used != 0 { return @refuses(event, :no_forecast(mold)) }
  if used < life and new_life is some(rated) and rated < life - used and rated < remaining {
    return @refuses(event, :too_short_lived(mold, min(life - used, remaining)))
  }

  (reason, due) = if used >= life {
    (Reason.full_life, Int(money))
  } else if used + remaining > life {
    work_left = min(remaining, life)
    (Reason.early_wear, money * (work_left - (life - used)) / work_left)
  } else {
    (Reason.should_have_lasted, 0)
  }

  // Everyone pays their whole yen, and the odd ones go to those with the largest fractions left.
  var payers = @tabs.filter(tab => tab.mold == mold and @remaining(tab) > 0)
  payers.sort_by(tab => -(due * @remaining(tab) % remaining))
  odd_yen = due - payers.sum(tab => due * @remaining(tab) / remaining)
  var customers_pay = Map<Text, Yen>()
  for rank, tab in payers {
    share = due * @remaining(tab) / remaining + (if rank < odd_yen { 1 } else { 0 })
    if share > 0 { customers_pay[tab.customer] = share }
  }

  outcome = @books.record(event)
  expect outcome.replacement == Replacement { mold, reason, maker_pays: money - due, customers_pay }
  for edit tab in @tabs {
    if tab.mold == mold { tab.replacements += customers_pay.get(tab.customer) else 0 }
  }

  @slips.push((:replace, slip))
  @tools[mold].rated_life = new_life else life
  @tools[mold].pressed = 0
  @tools[mold].maker_paid += money - due
  @check(event, outcome, respread: customers_pay.map((customer, _) => TabName { mold, customer }))
}

fn Auditor.set_cap(edit self, mold: Str, customer: Str, most: CapSen?) {
  event = helpers.cap(mold, most.map(sen => Price.units(sen)), customer)
  index = @find_tab(mold, customer) else return @refuses(event, @why_no_tab(mold, customer))
  @tabs[index].cap = most
  @audit(event, respread: [TabName { mold, customer }])
}

fn Auditor.pay(edit self, mold: Str, customer: Str, money: Money?, slip: Slip) {
  event = helpers.payment(slip.name, mold, money, customer)
  if @repeated(:payment, slip) is some(reason) { return @refuses(event, reason) }
  if @find_tab(mold, customer) is none { return @refuses(event, @why_no_tab(mold, customer)) }
  @slips.push((:payment, slip))
  @audit(event, respread: [TabName { mold, customer }])
}

fn Auditor.set_rounding(edit self, customer: Str, to: Unit) {
  event = helpers.rounding(to, customer)
  molds = @tabs.filter(tab => tab.customer == customer).map(tab => tab.mold)
  if molds.is_empty() { return @refuses(event, :no_shares(customer)) }
  @in_whole_yen.retain(name => name != customer)
  if to is :yen { @in_whole_yen.add(customer) }
  @audit(event, respread: tabs_of(customer, molds))
}

// Records an event other than a replacement, which should respread just the tabs in `respread`.
fn Auditor.audit(edit self, event: Event, respread: [TabName] = []) {
  outcome = @books.record(event)
  expect outcome.replacement is none
  @check(event, outcome, respread)
}

// Brings the auditor's own books up to date, and then compares the ledger's answers with them.
fn Auditor.check(edit self, event: Event, outcome: Outcome, respread: [TabName]) {
  postings = @update_tabs(event, respread)
  compare_postings(outcome.postings, postings)
  @compare_prices(outcome.prices)
  @compare_statements()
}

// Settles every tab and sets its rate, and returns the money that should have moved.
fn Auditor.update_tabs(edit self, event: Event, respread: [TabName]) -> List<Posting> {
  var postings = List<Posting>()
  for index in 0..@tabs.size {
    var tab = @tabs[index]
    amounts = @settle_tab(edit tab, event)
    tab.rate = @next_rate(@tabs[index], tab, event, respread.has(tab.name()))
    @tabs[index] = tab
    if amounts != Amounts {} {
      postings.push(Posting { mold: tab.mold, customer: tab.customer, amounts })
    }
  }

  postings
}

fn Auditor.settle_tab(self, edit tab: Tab, event: Event) -> Amounts {
  is_in_use = not @users(tab).is_empty()
  tab.was_used = tab.was_used or is_in_use
  is_no_longer_used = tab.was_used and not is_in_use
  is_trued_up = tab.cap is not none
    and @remaining(tab) == 0
    and @users(tab).any(d => d.name == part_shipped_or_forecast(event))
  rest: Rest = if is_no_longer_used { :lump_sum } else if is_trued_up { :true_up } else { :waits }
  amounts = tab.settle(@earned(tab), payment_toward(tab, event), rest, shipment_of(event))

  expect tab.paid >= 0 and tab.owed() >= 0
  expect tab.owed() == 0 or not is_no_longer_used
  amounts
}

fn part_shipped_or_forecast(event: Event) -> Text? {
  match event {
    :ship(new) => new.part
    :forecast(new) => new.part
    else => none
  }
}

fn shipment_of(event: Event) -> Text? {
  match event {
    :ship(new) => new.id
    :reject(rejection) => rejection.shipment
    else => none
  }
}

fn payment_toward(tab: Tab, event: Event) -> Yen {
  :payment(new) = event else return 0
  if new.mold == tab.mold and new.customer == tab.customer { new.amount else tab.owed() } else { 0 }
}

// The rate for a tab that has just been settled. `before` is how it stood before that.
fn Auditor.next_rate(self, before: Tab, tab: Tab, event: Event, is_respread: Bool) -> Int {
  if tab.owed() == 0 { return tab.rate }

  // A surcharge is set afresh by a respread, and otherwise rises only if it would fall short.
  var rate = tab.rate
  if @remaining(tab) > 0 {
    needed = @rate_over(tab, @remaining(tab))
    rate = if is_respread or before.owed() == 0 { needed } else { max(rate, needed) }
  } else if is_respread or before.owed() == 0 {
    rate = min(max(rate, @carried(event, tab)), @rate_over(tab, 1))
  }

  if tab.cap is some(most) and rate > most { rate = most }
  if @in_whole_yen.has(tab.customer) {
    while rate % 100 != 0 { rate += 1 }
    if tab.cap is some(most) and rate > most { rate -= 100 }
  }

  rate
}

// They may come in any order.
fn compare_postings(given: [Posting], expected: [Posting]) {
  expect given.size == expected.size
  for posting in expected { expect given.has(posting) }
}

// An office that follows only the announced changes always has the right prices.
fn Auditor.compare_prices(edit self, announced: [PriceChange]) {
  for change in announced {
    expect change.was.map(was => was.units) == @quoted.get(change.part)
    expect change.was != change.now
    @quoted[change.part] = change.now.units
  }

  for design in @designs.filter(d => d.is_active) {
    expect @quoted[design.name] == design.base_sen + @rates(design).values().sum()
  }
}

fn Auditor.compare_statements(self) { expect statement.of(@books) == @statement() }

fn Auditor.expected_true_up(self, tab: Tab) -> Int {
  if tab.cap is none or @users(tab).is_empty() { return 0 }
  var later = copy tab
  later.settle(@earned(tab) + @remaining(tab) * tab.rate, 0, :true_up, none).true_up
}

fn Auditor.statement(self) -> Statement {
  Statement {
    accounts: @tabs.map(tab => AccountLine {
      mold: tab.mold,
      customer: tab.customer,
      status: match (tab.owed(), @remaining(tab)) {
        (0, _) => :recovered
        (_, 0) => :needs_forecast
        else => :recovering
      },
      cost: tab.agreed + tab.replacements,
      surcharges: tab.surcharges,
      lump_sums: tab.lump_sums,
      payments: tab.payments,
      true_ups: tab.true_ups,
      refunds: tab.surcharges + tab.lump_sums + tab.payments + tab.true_ups - tab.paid,
      owed: tab.owed(),
      surcharge_each: Price.units(if tab.owed() > 0 { tab.rate } else { 0 }),
      cap: tab.cap.map(sen => Price.units(sen)),
      expected_true_up: @expected_true_up(tab),
    }),
    molds: @tools.map((mold, tool) => MoldLine {
      mold,
      rated_life: tool.rated_life,
      pressed: tool.pressed,
      maker_paid: tool.maker_paid,
    }),
    parts: @designs.map(design => PartLine {
      part: design.name,
      customer: design.customer,
      forecast: design.forecast,
      good: @good(design),
      unit_price: if design.is_active { Price.units(@quoted[design.name]) } else { none },
    }),
  }
}

// Starts with three parts that share two molds, so that even a short history moves money. The third
// mold, the third customer and Kita's share of the second mold only come if a move brings them.
fn audited(lives: (Life, Life), moves: [Move]) -> Auditor {
  var auditor = Auditor {}
  auditor.play(:mold(:m, lives.0, Map.of_pairs([(Customer.kita, 777), (Customer.aoba, 777)])))
  auditor.play(:mold(:n, lives.1, Map.of_pairs([(Customer.aoba, 777)])))
  auditor.play(:add(:a, :aoba, 10_000, 1300, Set.of([:m, :n])))
  auditor.play(:add(:b, :aoba, 1250, 700, Set.of([:m])))
  auditor.play(:add(:c, :kita, 7, 900, Set.of([:m])))
  for move in moves { auditor.play(move) }
  auditor
}

test "any history from an empty ledger passes the audit" (moves: List<Move>) {
  var auditor = Auditor {}
  for move in moves { auditor.play(move) }
}

test "any history passes the audit, and shipping the forecasts recovers what's left" (
  lives: (Life, Life),
  moves: List<Move>,
) {
  var auditor = audited(lives, moves)
  is_forecast = auditor.tabs.map(tab => auditor.remaining(tab) > 0)
  for design in auditor.designs.filter(d => d.is_active) {
    auditor.ship(design.name, auditor.left_to_ship(design))
  }

  for index, tab in auditor.tabs { expect tab.owed() == 0 or not is_forecast[index] }
}

// Generated lists are mostly short, and late rejects need a long history behind them.
test "long histories pass the audit" (seed: u64) {
  var rng = random.new(seed), moves = List<Move>()
  for _ in 0..150 {
    part = PartName.all[rng.below(5)]
    mold = MoldName.all[rng.below(3)]
    molds = Set.of([mold, MoldName.all[rng.below(2)]])
    customer = Customer.all[rng.below(3)]
    money: Money = rng.below(5001)
    slip: Slip? = if rng.below(4) == 0 { Slip.all[rng.below(3)] } else { none }

    // Some forecasts should be zero, or the same as another part's.
    forecast = if rng.below(2) == 0 { rng.below(1501) } else { 500 * rng.below(4) }
    moves.push(match rng.below(72) {
      0..=19 => :ship(part, rng.below(300))
      20..=33 => :reject(u8(rng.below(256)), rng.below(111), slip)
      34..=36 => :scrap(part, rng.below(600), slip)
      37..=41 => :forecast(part, forecast)
      42..=48 => :cost(mold, customer, money)
      49..=50 => :replace(mold, money, none, slip)
      51..=52 => :replace(mold, money, 1 + rng.below(4000), slip)
      53..=54 => :redesign(part, molds, none)
      55 => :redesign(part, molds, rng.below(20_001))
      56..=59 => :add(part, customer, rng.below(20_001), forecast, molds)
      60 => :mold(:o, 1 + rng.below(4000), Map.of_pairs([(customer, money)]))
      61..=62 => :pay(mold, customer, rng.below(1500), Slip.all[rng.below(3)])
      63 => :pay(mold, customer, none, Slip.all[rng.below(3)])
      64 => :cap(mold, customer, rng.below(301))
      65 => :cap(mold, customer, 10 * rng.below(4))
      66..=67 => :cap(mold, customer, none)
      68..=70 => :round(customer, Unit.all[rng.below(2)])
      else => :discontinue(part)
    })
  }

  _ = audited((1 + rng.below(4000), 1 + rng.below(4000)), moves)
}

// Customers seldom tie for an odd yen by chance.
test "every small split of a replacement passes the audit" {
  var auditor = Auditor {}
  auditor.play(:mold(:m, 1, Map.of_pairs([(Customer.kita, 0), (Customer.sora, 0)])))
  auditor.play(:cost(:m, :aoba, 0))
  for index, customer in Customer.all {
    auditor.play(:add(PartName.all[index], customer, 100, each(0..4), Set.of([:m])))
  }

  auditor.play(:scrap(:a, 1, none))
  auditor.play(:replace(:m, each(0..6), none, none))
}

// By chance, a forecast is seldom met exactly or only just passed.
test "rejects around the end of a forecast pass the audit" {
  var auditor = Auditor {}
  auditor.play(:mold(:m, 4000, Map.of_pairs([(Customer.aoba, 777)])))
  auditor.play(:mold(:n, 4000, Map.of_pairs([(Customer.aoba, 1000)])))
  auditor.play(:add(:a, :aoba, 100, 100, Set.of([:m, :n])))
  auditor.play(:add(:b, :aoba, 100, each(0, 50), Set.of([:m])))
  auditor.play(:ship(:a, each(99, 100, 101, 150)))
  auditor.play(:forecast(:a, each(99, 100, 150)))
  auditor.play(:reject(0, each(0, 1, 40), none))
  auditor.play(:ship(:a, each(0, 60)))
  auditor.play(
    each(
      Move.round(:aoba, :sen),
      Move.round(:aoba, :yen),
      Move.cap(:m, :aoba, 250),
      Move.redesign(:a, Set.of([:n]), none),
      Move.discontinue(:a),
    )
  )
  auditor.play(:reject(0, each(3, 50), none))
}
