// Adds up the credit that a ledger gives a period, as things stand on some day.
part of ledger

// What refunds have left of a purchase on some day.
pub data KeptPurchase { date: Day, amount: Amount, is_visit: Bool }

// Returns what a period has to its credit, as things stand on `today`.
pub fn Ledger.credit(self, period: Period, today: Date) -> Credit {
  claim @has_credit(result, period, today)

  var total = Credit {}
  for _, entry in @entries {
    if period.has(entry.purchase.date) and entry.kept_on(today) is some(kept) {
      total.spend += kept.amount
      if kept.is_visit { total.visits += 1 }
    }
  }

  total
}

// Returns what's left of the purchases that count on `today`, in no particular order.
pub fn Ledger.kept_purchases(self, today: Date) -> List<KeptPurchase> {
  claim @adds_up_to(result, today)

  var purchases = List<KeptPurchase>()
  spec entries = @entries.values()
  for _, entry in @entries {
    invariant lists_kept(purchases, entries[..entries.size - _rest.size()], today)

    if entry.kept_on(today) is some(kept) { purchases.push(kept) }
  }

  purchases
}

// The cents and the visits that a period has to its credit, as things stand on `today`.
pub spec fn Ledger.cents(self, period: Period, today: Date) -> Int {
  @entries.values()
    .sum(entry => if period.has(entry.purchase.date) { entry.cents(today) } else { 0 })
}

pub spec fn Ledger.visits(self, period: Period, today: Date) -> Int {
  @entries.values()
    .count(entry => entry.is_visit and entry.counts_on(today) and period.has(entry.purchase.date))
}

pub spec fn Ledger.has_credit(self, credit: Credit, period: Period, today: Date) -> Bool {
  credit.spend.units == @cents(period, today) and credit.visits == @visits(period, today)
}

pub spec fn Ledger.meets(self, target: Credit, period: Period, today: Date) -> Bool {
  @cents(period, today) >= target.spend.units and @visits(period, today) >= target.visits
}

// The period's credit meets the target by `date`, and by no earlier day.
pub spec fn Ledger.first_meets(
  self,
  target: Credit,
  period: Period,
  today: Date,
  date: Date,
) -> Bool {
  period.has(date)
    and @meets(target, period, today)
    and @meets(target, period.until(date), today)
    and every earlier: Date {
      earlier >= date or not @meets(target, period.until(earlier), today)
    }
}

// The purchases give each period just the credit that it has on `today`.
pub spec fn Ledger.adds_up_to(self, purchases: [KeptPurchase], today: Date) -> Bool {
  (every purchase in purchases { purchase.date <= today }) and every period: Period {
    cents_of_kept_purchases(purchases, period) == @cents(period, today)
      and visits_of_kept_purchases(purchases, period) == @visits(period, today)
  }
}

// The cents and the visits that refunds have left of the purchases within a period.
pub spec fn cents_of_kept_purchases(purchases: [KeptPurchase], period: Period) -> Int {
  purchases.sum(purchase => if period.has(purchase.date) { purchase.amount.units } else { 0 })
}

pub spec fn visits_of_kept_purchases(purchases: [KeptPurchase], period: Period) -> Int {
  purchases.count(purchase => purchase.is_visit and period.has(purchase.date))
}

spec fn lists_kept(purchases: [KeptPurchase], entries: [Entry], today: Date) -> Bool {
  (every purchase in purchases { purchase.date <= today }) and every period: Period {
    cents_of_kept_purchases(purchases, period)
        == entries.sum(entry => if period.has(entry.purchase.date) {
          entry.cents(today)
        } else {
          0
        })
      and visits_of_kept_purchases(purchases, period) == entries.count(
        entry => entry.is_visit and entry.counts_on(today) and period.has(entry.purchase.date)
      )
  }
}
