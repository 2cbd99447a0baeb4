// Helpers that the library's tests share.
import time { Date }
import ./credit { Amount, Credit, Visits }
import ./ledger { Purchase }
import ./member { Member }
import ./program { Program, Terms, TierTerms }
import ./standing { Standing }
import ./trial { Offer }

pub fn day(text: Str) -> Date { Date.parse(text) else panic("a test's date is valid") }

pub fn worth(spend: Amount, visits: Visits) -> Credit { Credit { spend, visits } }

pub fn sample_terms() -> Terms {
  Terms {
    tiers: [
      TierTerms { name: "Silver", yearly: worth(100, 1), lifetime: worth(2000, 0) },
      TierTerms { name: "Gold", yearly: worth(300, 2), lifetime: worth(4000, 6) },
      TierTerms { name: "Platinum", yearly: worth(900, 2) },
    ],
  }
}

// A member on the sample terms. Each purchase has its date for an id.
pub fn member_with(purchases: [(Str, Amount)]) -> Member {
  var member = Member.new(Program.new(sample_terms()))
  for (date, amount) in purchases { member.purchase(date, Purchase { date: day(date), amount }) }
  member
}

pub fn standing_on(member: Member, date: Str) -> Standing { Standing.new(member, day(date)) }

pub fn tier_on(member: Member, date: Str) -> Text { standing_on(member, date).tier.name }

pub fn platinum_offer(starts: Str, ends: Str) -> Offer {
  Offer { tier: "Platinum", starts: day(starts), ends: day(ends), target: worth(80, 2) }
}
