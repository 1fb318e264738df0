// Runs generated histories past an auditor, who keeps separate books from the events and outcomes
// alone, and checks the rules in NOTES.md after each event.
import random
import ./events { Event, Outcome }
import ./helpers
import ./ledger { Ledger }
import ./statement

// The world is small, so that parts often share molds, and molds often wear out or are paid off.
type MoldName = m | n
type Customer = aoba | kita
type PartName = a | b | c | d
type Pieces = Int where 0 <= it <= 1500
type Money = Int where 0 <= it <= 5000
type Molds = Set<MoldName>

type Move =
  | add(PartName, Customer, Pieces, Molds)
  | ship(PartName, Pieces)
  | reject(shipment: u8, percent: Percent)
  | scrap(PartName, Pieces)
  | forecast(PartName, Pieces)
  | cost(MoldName, Customer, Money)
  | redesign(PartName, Molds)
  | discontinue(PartName)
  | replace(MoldName, Money)

type Percent = Int where 0 <= it <= 110

data Design { name: Text, customer: Text, forecast: Int, molds: List<Text>, is_active: Bool = true }
data Delivery { part: Text, customer: Text, good: Int, rates: Map<Text, Int> }

// Rates are in sen, and the rest is in yen.
data Tab {
  mold: Text,
  customer: Text,
  agreed: Int = 0,
  replacements: Int = 0,
  paid: Int = 0,
  surcharges: Int = 0,
  rate: Int = 0,
  was_used: Bool = false,
}

fn Tab.owed(self) -> Int { @agreed + @replacements - @paid }

data Auditor {
  books: Ledger = Ledger.new(),
  designs: List<Design> = [],
  deliveries: List<Delivery> = [],
  tabs: List<Tab> = [],
  wear: Map<Text, Int> = Map(),
  quoted: Map<Text, Int> = Map(),
}

fn Auditor.active(self, name: Str) -> Int? {
  @designs.find_where(d => d.name == name and d.is_active)
}

fn Auditor.users(self, tab: Tab) -> List<Design> {
  @designs.filter(d => d.is_active and d.customer == tab.customer and d.molds.has(tab.mold))
}

fn Auditor.left_to_ship(self, design: Design) -> Int {
  max(design.forecast - @deliveries.filter(d => d.part == design.name).sum(d => d.good), 0)
}

fn Auditor.remaining(self, tab: Tab) -> Int { @users(tab).sum(d => @left_to_ship(d)) }

fn Auditor.rates(self, design: Design) -> Map<Text, Int> {
  tabs = @tabs.filter(tab => tab.customer == design.customer and design.molds.has(tab.mold))
  Map.of(tabs, tab => (tab.mold, if tab.owed() > 0 { tab.rate } else { 0 }))
}

// The exact surcharge, in sen, on the good pieces.
fn Auditor.earned(self, tab: Tab) -> Int {
  @deliveries
    .filter(d => d.customer == tab.customer)
    .sum(d => d.good * (d.rates.get(tab.mold) else 0))
}

fn names(molds: Molds) -> List<Text> { molds.map(mold => "{mold.name}") }

fn Auditor.refuses(edit self, event: Event) { expect @books.record(event) fails events.Refusal(_) }

fn Auditor.play(edit self, move: Move) {
  match move {
    :add(part, customer, pieces, molds) => {
      event = helpers.part(part.name, pieces, names(molds), customer.name)
      if @designs.any(d => d.name == part.name) { return @refuses(event) }
      @designs.push(Design {
        name: part.name,
        customer: customer.name,
        forecast: pieces,
        molds: names(molds),
      })

      @audit(event, [customer.name], names(molds))
    }
    :ship(part, pieces) => @ship(part.name, pieces)
    :reject(number, percent) => {
      if @deliveries.is_empty() { return @refuses(helpers.reject("0", 1)) }
      index = Int(number) % @deliveries.size
      pieces = @deliveries[index].good * percent / 100
      event = helpers.reject("{index}", pieces)
      if pieces > @deliveries[index].good { return @refuses(event) }
      @deliveries[index].good -= pieces
      @audit(event, [], [])
    }
    :scrap(part, pieces) => {
      event = helpers.scrap(part.name, pieces)
      index = @active(part.name) else return @refuses(event)
      for mold in @designs[index].molds { @wear[mold] += pieces }
      @audit(event, [], [])
    }
    :forecast(part, pieces) => {
      @revise(part, helpers.forecast(part.name, pieces), design => design.forecast = pieces)
    }
    :cost(mold, customer, money) => {
      for edit tab in @tabs {
        if tab.mold == mold.name and tab.customer == customer.name { tab.agreed = money }
      }

      @audit(helpers.cost(mold.name, customer.name, money), [customer.name], [mold.name])
    }
    :redesign(part, molds) => {
      @revise(
        part,
        helpers.redesign(part.name, names(molds)),
        design => design.molds = names(molds),
      )
    }
    :discontinue(part) =>
      @revise(part, helpers.discontinue(part.name), design => design.is_active = false)
    :replace(mold, money) => @replace_mold(mold.name, money)
  }
}

fn Auditor.ship(edit self, part: Str, pieces: Int) {
  event = helpers.ship("{@deliveries.size}", part, pieces)
  design = @designs[@active(part) else return @refuses(event)]
  @deliveries.push(Delivery {
    part,
    customer: design.customer,
    good: pieces,
    rates: @rates(design),
  })

  for mold in design.molds { @wear[mold] += pieces }
  @audit(event, [], [])
}

fn Auditor.revise(edit self, part: PartName, event: Event, change: fn(edit Design)) {
  index = @active(part.name) else return @refuses(event)
  before = copy @designs[index]
  change(edit @designs[index])
  @audit(event, [before.customer], before.molds + @designs[index].molds)
}

fn Auditor.replace_mold(edit self, mold: Str, money: Money) {
  event = helpers.worn_out(mold, money)
  remaining = @tabs.filter(tab => tab.mold == mold).sum(tab => @remaining(tab))
  used = @wear[mold]
  due = if used < 1000 and used + remaining <= 1000 { 0 } else { money * min(used, 1000) / 1000 }
  if due > 0 and remaining == 0 { return @refuses(event) }

  outcome = @books.record(event)
  decided = outcome.replacement else panic("a replacement is always reported")
  expect decided.maker_pays == money - due
  expect decided.customers_pay.values().sum() == due
  for index in 0..@tabs.size {
    if @tabs[index].mold != mold { continue }
    share = decided.customers_pay.get(@tabs[index].customer) else 0
    expect (share * remaining - due * @remaining(@tabs[index])).abs() < max(remaining, 1)
    @tabs[index].replacements += share
  }

  @wear[mold] = 0
  @check(outcome, decided.customers_pay.keys(), [mold])
}

fn Auditor.audit(edit self, event: Event, customers: [Text], molds: [Text]) {
  outcome = @books.record(event)
  expect outcome.replacement is none
  @check(outcome, customers, molds)
}

// These customers' balances on these molds should have been respread.
fn Auditor.check(edit self, outcome: Outcome, customers: [Text], molds: [Text]) {
  lines = statement.of(@books).accounts
  for index in 0..@tabs.size {
    var tab = @tabs[index]
    is_in_use = not @users(tab).is_empty()
    tab.was_used = tab.was_used or is_in_use
    has_ended = tab.was_used and not is_in_use
    for posting in outcome.postings.filter(p => p.mold == tab.mold and p.customer == tab.customer) {
      moved = posting.amounts
      tab.surcharges += moved.surcharge - moved.reject_credit
      tab.paid += moved.surcharge
        - moved.reject_credit
        + moved.lump_sum
        - moved.refund
        + moved.already_refunded
      expect moved.lump_sum == 0 or has_ended
      expect moved.refund == 0 or tab.owed() == 0
    }

    expect tab.surcharges == @earned(tab) / 100
    expect tab.paid >= 0 and tab.owed() >= 0
    expect tab.owed() == 0 or not has_ended
    line = lines.first_where(l => l.mold == tab.mold and l.customer == tab.customer)
      else panic("it's listed")
    expect (line.cost, line.owed) == (tab.agreed + tab.replacements, tab.owed())

    // A rate is set afresh by a revision, and otherwise rises only if it would fall short.
    if tab.owed() > 0 and @remaining(tab) > 0 {
      needed = (tab.owed() * 100 - @earned(tab) % 100).ceil_div(@remaining(tab))
      is_revised = customers.has(tab.customer) and molds.has(tab.mold)
      tab.rate = if is_revised { needed } else { max(tab.rate, needed) }
    }

    @tabs[index] = tab
  }

  // An office that follows only the announced changes always has the right prices.
  for change in outcome.prices {
    expect change.was.map(was => was.units) == @quoted.get(change.part)
    expect change.was != change.now
    @quoted[change.part] = change.now.units
  }

  for design in @designs.filter(d => d.is_active) {
    expect @quoted[design.name] == 10_000 + @rates(design).values().sum()
  }
}

// Starts with two molds that both customers pay toward, and three parts that share them.
fn audited(moves: [Move]) -> Auditor {
  var auditor = Auditor {}
  for mold in MoldName.all {
    _ = auditor.books.record(helpers.mold(mold.name, 0))
    auditor.wear[mold.name] = 0
    for customer in Customer.all {
      _ = auditor.books.record(helpers.cost(mold.name, customer.name, 777))
      auditor.tabs.push(Tab { mold: mold.name, customer: customer.name, agreed: 777 })
    }
  }

  auditor.play(:add(:a, :aoba, 1300, Set.of([:m, :n])))
  auditor.play(:add(:b, :aoba, 700, Set.of([:m])))
  auditor.play(:add(:c, :kita, 900, Set.of([:m])))
  for move in moves { auditor.play(move) }
  auditor
}

test "any history passes the audit, and shipping the forecasts recovers what's left" (
  moves: List<Move>,
) {
  var auditor = audited(moves)
  is_forecast = auditor.tabs.map(tab => auditor.remaining(tab) > 0)
  for design in auditor.designs.filter(d => d.is_active) {
    auditor.ship(design.name, auditor.left_to_ship(design))
  }

  for index, tab in auditor.tabs { expect tab.owed() == 0 or not is_forecast[index] }
}

// Generated lists are mostly short, and late rejects need a long history behind them.
test "long histories pass the audit" (seed: u64) {
  var rng = random.new(seed), moves = List<Move>()
  for _ in 0..120 {
    part = PartName.all[rng.below(4)]
    mold = MoldName.all[rng.below(2)]
    moves.push(match rng.below(50) {
      0..=19 => :ship(part, rng.below(300))
      20..=33 => :reject(u8(rng.below(256)), rng.below(111))
      34..=38 => :forecast(part, rng.below(1501))
      39..=41 => :cost(mold, Customer.all[rng.below(2)], rng.below(5001))
      42..=44 => :replace(mold, rng.below(5001))
      45..=47 => :redesign(part, Set.of([mold, MoldName.all[rng.below(2)]]))
      48 => :add(:d, :kita, rng.below(1501), Set.of([mold]))
      else => :discontinue(part)
    })
  }

  _ = audited(moves)
}
