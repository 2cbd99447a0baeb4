// Builds the lines of an activity file. Each is for the member "m", unless another is given.
import json { quote }
import ../loyalty/loyalty { Money }

pub fn purchase(id: Str, date: Str, amount: Money, member: Str = "m") -> Text {
  line("purchase", member, [("id", quote(id)), ("date", quote(date)), ("amount", "{amount}")])
}

pub fn refund(purchase_id: Str, date: Str, member: Str = "m") -> Text {
  line("refund", member, [("purchase", quote(purchase_id)), ("date", quote(date))])
}

// The amount is text and the id is optional, so that a test can give what the command refuses.
pub fn part(id: Str?, purchase_id: Str, date: Str, amount: Str, member: Str = "m") -> Text {
  var fields: List<Field> = [("purchase", quote(purchase_id)), ("date", quote(date))]
  if id is some(given) { fields.push(("id", quote(given))) }
  line("refund", member, fields + [("amount", amount)])
}

pub fn trial(
  id: Str,
  tier: Str,
  starts: Str,
  ends: Str,
  spend: Int,
  visits: Int? = none,
  member: Str = "m",
) -> Text {
  var target: List<Field> = [("spend", "{spend}")]
  if visits is some(count) { target.push(("visits", "{count}")) }
  line("trial", member, [
    ("id", quote(id)),
    ("tier", quote(tier)),
    ("starts", quote(starts)),
    ("ends", quote(ends)),
    ("target", object(target)),
  ])
}

// A name, and its value as JSON.
type Field = (Text, Text)

fn line(kind: Str, member: Str, fields: [Field]) -> Text {
  start: List<Field> = [("type", quote(kind)), ("member", quote(member))]
  object(start + fields)
}

fn object(fields: [Field]) -> Text {
  "\{" + fields.map(((name, value)) => "{quote(name)}:{value}").join(",") + "}"
}
