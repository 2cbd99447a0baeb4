// Qualifying credit: what purchases earn, and what thresholds and targets ask for.
import json { Json }

pub type Money = Decimal(2)
pub type Amount = Money where it >= 0, "can't be negative"
pub type PartAmount = Money where it > 0, "must be above 0"
pub type Visits = Int where it >= 0, "can't be negative"

pub data Credit is Json { spend: Amount = 0, visits: Visits = 0 }

// Credit that has to be reached. It asks for something, so it's always a purchase that reaches it.
pub type Target = Credit where it.spend > 0 or it.visits > 0, "must ask for spending or visits"

// A target is met only when both its spending and its visits are.
pub fn Credit.meets(self, target: Credit) -> Bool {
  @spend >= target.spend and @visits >= target.visits
}

// Returns what still has to be earned to meet the target.
pub fn Credit.shortfall(self, target: Credit) -> Credit {
  // That much more is enough, and nothing less is.
  claim every more: Credit {
    more.meets(result)
      == (@spend + more.spend >= target.spend and @visits + more.visits >= target.visits)
  }

  Credit { spend: max(target.spend - @spend, 0), visits: max(target.visits - @visits, 0) }
}
