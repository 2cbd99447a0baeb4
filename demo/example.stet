// The library in a few lines: a member earns Gold, and a late refund takes it back.
import time { Date }
import /src/loyalty/loyalty { Credit, Member, Program, Purchase, Standing, Terms, TierTerms }

fn main() {
  silver = TierTerms { name: "Silver", yearly: Credit { spend: 250, visits: 1 } }
  gold = TierTerms { name: "Gold", yearly: Credit { spend: 1000, visits: 2 } }
  program = Program.new(Terms { tiers: [silver, gold] })

  var ann = Member.new(program)
  ann.purchase("coat", Purchase { date: Date { year: 2025, month: 3, day: 2 }, amount: 400 })
  ann.purchase("sofa", Purchase { date: Date { year: 2025, month: 12, day: 20 }, amount: 900 })
  ann.refund("sofa", Date { year: 2026, month: 1, day: 8 })

  for day in [7, 8] {
    standing = Standing.new(ann, Date { year: 2026, month: 1, day })
    Console.print("{standing.date}: {standing.tier.name}")
    renewal = standing.renewal else continue
    for route in renewal.routes {
      Console.print("  to renew: {route.shortfall.spend}, visits: {route.shortfall.visits}")
    }
  }
}
