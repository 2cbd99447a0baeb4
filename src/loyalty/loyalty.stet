// Turns purchases, refunds and trial offers into loyalty tiers.
//
// Check the operator's terms with `Program.new`, and make a `Member` for each person. Record what
// they do with `purchase`, `refund`, `refund_part` and `offer_trial`, and ask `Standing.new` about
// any date.

pub module

import ./calendar
import ./claims
import ./credit
import ./ledger
import ./losses
import ./member
import ./program
import ./routes
import ./standing
import ./trial

// The operator's terms
pub type Program = program.Program
pub type Terms = program.Terms
pub type TierTerms = program.TierTerms
pub type TermsError = program.TermsError

// A member's history
pub type Member = member.Member
pub type Purchase = ledger.Purchase
pub type PartRefund = ledger.PartRefund
pub type LedgerError = ledger.LedgerError
pub type Offer = trial.Offer
pub type OfferError = trial.OfferError

// The answer
pub type Standing = standing.Standing
pub type Tier = program.Tier
pub type Claim = claims.Claim
pub type Basis = claims.Basis
pub type Renewal = routes.Renewal
pub type Route = routes.Route
pub type Way = routes.Way
pub type RefundLoss = losses.RefundLoss
pub type RefundedPart = losses.RefundedPart

// Plain values
pub type Name = program.Name
pub type Money = credit.Money
pub type Amount = credit.Amount
pub type PartAmount = credit.PartAmount
pub type Visits = credit.Visits
pub type Credit = credit.Credit
pub type Target = credit.Target
pub type Day = calendar.Day
pub type Year = calendar.Year
pub type Period = calendar.Period
