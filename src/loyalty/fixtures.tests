// Helpers that the library's tests share.
import time { Date }
import ./credit { Amount, Credit, Visits }
import ./program { Terms, TierTerms }

pub fn day(text: Str) -> Date { Date.parse(text) else panic("a test's date is valid") }

pub fn worth(spend: Amount, visits: Visits) -> Credit { Credit { spend, visits } }

pub fn sample_terms() -> Terms {
  Terms {
    tiers: [
      TierTerms { name: "Silver", yearly: worth(100, 1), lifetime: worth(2000, 0) },
      TierTerms { name: "Gold", yearly: worth(300, 2), lifetime: worth(4000, 6) },
      TierTerms { name: "Platinum", yearly: worth(900, 2) },
    ],
  }
}
