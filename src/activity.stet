// Reads the command's activity file, which has a JSON object on each line.
import json { Json }
import ./loyalty/loyalty {
  Amount, Day, Member, Name, Offer, PartAmount, PartRefund, Program, Purchase, Target,
}

type Event = purchase(PurchaseEvent) | refund(RefundEvent) | trial(TrialEvent)

data PurchaseEvent { member: Name, id: Name, date: Day, amount: Amount }
data RefundEvent { member: Name, purchase: Name, id: Name?, date: Day, amount: PartAmount? }
data TrialEvent { member: Name, id: Name, tier: Text, starts: Day, ends: Day, target: Target }

Event is Json { tag = :member("type") }

// A null is more likely a value that got lost than one that was meant to be left out.
RefundEvent is Json { null_is_none = false }

pub data BadLine { number: Int, reason: Text }

// The library has no such refusal, since a PartRefund can't be made without an id.
data MissingRefundId {}

MissingRefundId is Shown {
  fn text(self) -> Text { "a refund with an amount must have an id" }
}

// Returns each member's history, by name.
pub fn read_members(program: Program, input: [u8]) -> Map<Text, Member> fails BadLine {
  var members = Map<Text, Member>(), refunds = List<(Int, RefundEvent)>(), number = 0
  for line in input.split('\n') {
    number += 1
    if is_blank_line(line) { continue }
    parsed = parse_event(line, number)
    {
      match parsed {
        :purchase(event) =>
          event.record(edit members.get_or_insert(event.member, Member.new(program)))
        :trial(event) => event.record(edit members.get_or_insert(event.member, Member.new(program)))
        :refund(event) => refunds.push((number, event))
      }
    } catch e {
      fail BadLine { number, reason: "{e}" }
    }
  }

  // Refunds go last, so that the lines can come in any order.
  for (refund_line, event) in refunds {
    edit member = members.get_or_insert(event.member, Member.new(program))
    event.record(edit member) catch e { fail BadLine { number: refund_line, reason: "{e}" } }
  }

  members
}

// A byte-order mark doesn't count, just as it doesn't for the JSON decoder.
fn is_blank_line(line: [u8]) -> Bool { (line.strip_prefix("\u{feff}") else line).trim().is_empty() }

fn parse_event(line: [u8], number: Int) -> Event fails BadLine {
  json.decode_strict<Event>(line) catch e {
    // The decoder sees a line at a time, so it calls each of them line 1.
    why = "{e.reason}"
    field = if e.path.is_empty() { "" } else { "{json.quote(e.path)}: " }
    fail BadLine { number, reason: field + why.trim_prefix("line 1: ") }
  }
}

fn PurchaseEvent.record(self, edit member: Member) {
  member.purchase(@id, Purchase { date: @date, amount: @amount })
}

fn RefundEvent.record(self, edit member: Member) {
  amount = @amount else return member.refund(@purchase, @date, @id)
  id = @id else fail MissingRefundId {}
  member.refund_part(@purchase, PartRefund { id, date: @date, amount })
}

fn TrialEvent.record(self, edit member: Member) {
  member.offer_trial(@id, Offer { tier: @tier, starts: @starts, ends: @ends, target: @target })
}
