// Accounts for one food: which lot each meal's share comes from. Amounts are whole numbers of
// some unit that the caller chooses.
import big { Nat }
import time { Date }

// How many days after its date any boat may come.
pub type Lateness = Int where 0 <= it <= 30

pub data Need { date: Date, amount: Nat }

// `arrives` is its boat's date, or none for what's already in stores. `use_by` is none for what
// keeps forever.
pub data Lot { arrives: Date?, use_by: Date?, amount: Nat }

// A lot's arrival and use-by dates, which are all that a sheet says of it.
pub data Label { arrives: Date?, use_by: Date? }

// `need` and `lot` are positions in the ledger's lists.
pub data Draw { need: Size, lot: Size, amount: Nat }

pub type Ledger {
  pub readonly late: Lateness,
  pub readonly needs: List<Need>,
  pub readonly lots: List<Lot>,
  pub readonly draws: List<Draw>,

  // What each need still lacks, and what's left of each lot.
  pub readonly unmet: List<Nat>,
  pub readonly left: List<Nat>,
}
  claim @unmet.size == @needs.size and @left.size == @lots.size
  claim every draw in @draws { draw.need < @needs.size and draw.lot < @lots.size }

  // No meal relies on food that may arrive on its day or after, or that expires before it.
  claim every draw in @draws { is_safe(@lots[draw.lot], @needs[draw.need].date, @late) }

  // A need's draws add up to it, apart from what's recorded as unmet.
  claim every at in 0..@needs.size {
    drawn_for(@draws, at) + @unmet[at].value() == @needs[at].amount.value()
  }

  // No food is counted twice: a lot's draws and what's left of it add up to the lot.
  claim every at in 0..@lots.size {
    drawn_from(@draws, at) + @left[at].value() == @lots[at].amount.value()
  }

pub spec fn is_safe(lot: Lot, meal: Date, late: Int) -> Bool {
  (if lot.arrives is some(arrival) {
    arrival.day_number() + late < meal.day_number()
  } else {
    true
  }) and (if lot.use_by is some(expiry) { meal <= expiry } else { true })
}

pub spec fn drawn_for(draws: [Draw], need: Int) -> Int {
  draws.sum(draw => if draw.need == need { draw.amount.value() } else { 0 })
}

pub spec fn drawn_from(draws: [Draw], lot: Int) -> Int {
  draws.sum(draw => if draw.lot == lot { draw.amount.value() } else { 0 })
}

pub fn Lot.label(self) -> Label { Label { arrives: @arrives, use_by: @use_by } }

pub spec fn held_as(lots: [Lot], label: Label) -> Int {
  lots.sum(lot => if lot.label() == label { lot.amount.value() } else { 0 })
}

pub spec fn drawn_as(draws: [Draw], lots: [Lot], label: Label) -> Int {
  draws.sum(draw => if draw.lot < lots.size and lots[draw.lot].label() == label {
    draw.amount.value()
  } else {
    0
  })
}

// Lots with the same label aren't overdrawn between them.
pub proof fn Ledger.not_overdrawn(self, count: Int, label: Label) {
  require 0 <= count <= @lots.size
  claim drawn_as(@draws, @lots[..count], label) <= held_as(@lots[..count], label)

  if count > 0 { @not_overdrawn(count - 1, label) }
}

// Says whether the only change is that food was drawn.
pub spec fn Ledger.was_drawn_from(self, was: Ledger) -> Bool {
  @late == was.late
    and @needs == was.needs
    and @lots == was.lots
    and (every at in 0..@lots.size { @left[at].value() <= was.left[at].value() })
}

// Boats have no times, so cargo isn't relied on until the day after the last on which it may come.
pub fn has_come(boat: Date, date: Date, late: Lateness) -> Bool {
  claim result == (boat.day_number() + late < date.day_number())

  // Comparing dates is quicker than counting the days between them.
  boat < date and (late == 0 or date.day_number() - boat.day_number() > late)
}

pub fn Lot.is_good_on(self, date: Date, late: Lateness) -> Bool {
  if @arrives is some(arrival) and not has_come(arrival, date, late) { return false }
  if @use_by is some(expiry) and expiry < date { return false }
  true
}

// The stocks are the stores and the sent cargo. Open boats' cargo is received later.
pub fn Ledger.new(needs: [Need], stocks: [Lot], late: Lateness) -> Ledger {
  claim result.needs == needs and result.lots == stocks and result.late == late

  Ledger {
    late,
    needs: copy needs,
    lots: copy stocks,
    draws: [],
    unmet: needs.map(need => need.amount),
    left: stocks.map(lot => lot.amount),
  }
}

pub fn Ledger.receive(edit self, lot: Lot) {
  claim @late == old @late and @needs == old @needs and @lots == old @lots + [lot]
  claim @unmet == old @unmet and @left == old @left + [lot.amount]

  @lots.push(lot)
  @left.push(lot.amount)
}

// Meets as much of a need as it can, starting with the food that expires first. With `ahead_of`, it
// stops short of the food that would be used after a lot with those dates.
pub fn Ledger.feed(edit self, need: Size, ahead_of: Label? = none) {
  require need < @needs.size
  claim @was_drawn_from(old self)
  claim every other in 0..@needs.size { other == need or @unmet[other] == (old @unmet)[other] }

  // A need only goes unmet once all the food that's good for it is gone.
  claim ahead_of is not none or @unmet[need].is_zero() or every at, lot in @lots {
    if is_safe(lot, @needs[need].date, @late) { @left[at].is_zero() }
  }

  while not @unmet[need].is_zero() {
    lot = @first_to_expire(@needs[need].date) else return
    if ahead_of is some(label) and is_used_before(label, @lots[lot].label()) { return }
    @draw(need, lot)
  }
}

fn Ledger.first_to_expire(self, date: Date) -> Size? {
  claim if result is some(at) { at < @lots.size and is_safe(@lots[at], date, @late) }
  claim if result is none {
    every at, lot in @lots {
      if is_safe(lot, date, @late) { @left[at].is_zero() }
    }
  }

  var best: Size? = none
  for at, lot in @lots {
    if @left[at].is_zero() or not lot.is_good_on(date, @late) { continue }
    if best is some(other) and not is_used_before(lot.label(), @lots[other].label()) { continue }
    best = at
  }

  best
}

// Food that expires first is used first. On a tie it's the stores, and then the earlier boat.
fn is_used_before(one: Label, other: Label) -> Bool {
  if one.use_by == other.use_by { return arrives_before(one.arrives, other.arrives) }
  own = one.use_by else return false
  theirs = other.use_by else return true
  own < theirs
}

fn arrives_before(one: Date?, other: Date?) -> Bool {
  theirs = other else return false
  own = one else return true
  own < theirs
}

// Meets as much of a need as it can from one lot.
pub fn Ledger.draw(edit self, need: Size, lot: Size) {
  proved require need < @needs.size
    and lot < @lots.size
    and is_safe(@lots[lot], @needs[need].date, @late)
  claim @was_drawn_from(old self)
  claim every other in 0..@needs.size { other == need or @unmet[other] == (old @unmet)[other] }
  claim @left[lot].value() == max((old @left)[lot].value() - (old @unmet)[need].value(), 0)

  amount = copy lesser(@unmet[need], @left[lot])
  if amount.is_zero() { return }
  @unmet[need] = @unmet[need].checked_sub(amount) else panic("the amount is the lesser of the two")
  @left[lot] = @left[lot].checked_sub(amount) else panic("the amount is the lesser of the two")
  @draws.push(Draw { need, lot, amount })
}

fn lesser(one: Nat, other: Nat) -> read Nat {
  if one.compare(other) < 0 { one } else { other }
}

// What's left of the lots, to try out a way of sharing them without drawing anything. The lots are
// in order of arrival.
pub type Trial { lots: List<Lot>, late: Lateness }

// Starts a trial for meals that come after this date.
pub fn Ledger.trial(self, after: Date) -> Trial {
  var lots = List<Lot>()
  for at, lot in @lots {
    if @left[at].is_zero() or (lot.use_by is some(expiry) and expiry <= after) { continue }
    lots.push(Lot { ..lot, amount: @left[at] })
  }

  lots.sort_with((one, other) => arrives_before(one.arrives, other.arrives))
  Trial { lots, late: @late }
}

// Sets food aside for a meal, and returns how much of the amount it couldn't find. Meals have to
// come latest first. Then it leaves the most for the rest, by taking the food that arrives last.
pub fn Trial.set_aside(edit self, date: Date, amount: Nat) -> Nat {
  claim result.value() <= amount.value()

  var missing = copy amount
  for at in reverse 0..@lots.size {
    if missing.is_zero() { break }
    edit lot = @lots[at]
    if lot.amount.is_zero() or not lot.is_good_on(date, @late) { continue }
    found = copy lesser(missing, lot.amount)
    missing = missing.checked_sub(found) else panic("it's the lesser of the two")
    lot.amount = lot.amount.checked_sub(found) else panic("it's the lesser of the two")
  }

  missing
}
