import ./loyalty/fixtures { sample_terms, standing_on, tier_on }

const bought = `{"type":"purchase","member":"ann","id":"p1","date":"2026-01-10","amount":100.50}`
const refunded = `{"type":"refund","member":"ann","purchase":"p1","date":"2026-02-01"}`

const offered = `{"type":"trial","member":"ann","id":"t1","tier":"Gold",`
  + `"starts":"2026-03-01","ends":"2026-03-31","target":{"visits":2}}`

fn read_lines(lines: [Text]) -> Map<Text, Member> {
  read_members(Program.new(sample_terms()), lines.join("\r\n"))
}

test "lines come in any order, and each member has their own ids" {
  members = read_lines([refunded, "", offered, bought, bought.replace("ann", "bob")])
  expect tier_on(members["ann"], "2026-01-31") == "Silver"
  expect tier_on(members["ann"], "2026-02-01") == "Member"
  expect tier_on(members["ann"], "2026-03-01") == "Gold"
  expect tier_on(members["bob"], "2026-03-01") == "Silver"
}

fn complaint(lines: [Text]) -> Text {
  _ = read_lines(lines) catch BadLine(e) { return "{e.number}: {e.reason}" }
  "accepted"
}

test "an empty file from a tool that writes a byte-order mark is accepted" {
  expect complaint(["\u{feff}"]) == "accepted"
}

table Content | written: Str {
  nothing     | ""
  spaces      | " \t"
  purchase    | bought
  junk        | "[]"
}

// Any line can start with a byte-order mark, since files can be joined.
data SavedLine { has_mark: Bool, content: Content }

test "a file is read as it looks in an editor, wherever it has marks and blank lines" (
  saved: List<SavedLine>,
) {
  lines = List.filled_by(saved.size, at => {
    mark = if saved[at].has_mark { "\u{feff}" } else { "" }
    mark + saved[at].content.written.replace("p1", "p{at}")
  })

  if saved.find_where(line => line.content == :junk) is some(at) {
    expect complaint(lines) == "{at + 1}: must be an object"
  } else {
    members = read_lines(lines).values()
    expect members.sum(member => standing_on(member, "2026-01-10").lifetime_credit.visits)
      == saved.count(line => line.content == :purchase)
  }
}

test "a line that conflicts with the history is refused by its number" {
  expect complaint([bought, "", bought]) == "3: the member already has a purchase with this id"
  expect complaint([refunded, refunded, bought]) == "2: the purchase has already been refunded"
  expect complaint([refunded.replace("ann", "bob"), bought])
    == "1: the member has no purchase with this id"
  expect complaint([offered.replace("Gold", "Tin")])
    == "1: the trial's tier isn't one of the tiers above the base"
}

// The refund's line, with more fields.
fn refunded_with(fields: Str) -> Text { refunded.replace("}", ",{fields}}") }

test "a refund's id only has to differ from those of the member's other refunds" {
  first = refunded_with(each(`"id":"p1"`, `"id":"t1"`))
  lines = [bought, offered, first]
  expect complaint(lines + lines.map(line => line.replace("ann", "bob"))) == "accepted"

  second = first.replace(`"purchase":"p1"`, `"purchase":"p2"`)
  expect complaint(lines + [second, bought.replace("p1", "p2")])
    == "4: the member already has a refund with this id"
}

test "a value that's out of range is refused by its name" {
  expect complaint([bought.replace("100.50", each("-1", "1.005", "1e30"))])
    .starts_with(`1: "amount"`)
  expect complaint([bought.replace("2026-01-10", each("2026-02-30", "9997-01-01", "0000-01-01"))])
    .starts_with(`1: "date"`)
  expect complaint([bought.replace("ann", " ")]).starts_with(`1: "member"`)
  expect complaint([offered.replace(`"visits":2`, "")]).starts_with(`1: "target"`)
  expect complaint([refunded_with(each(`"id":" "`, `"id":null`))]).starts_with(`1: "id"`)
}

test "a part refund without an id is refused" {
  expect complaint([bought, refunded_with(`"amount":5`)])
    == "2: a refund with an amount must have an id"
}

test "a part refund's amount is above 0, in whole cents" {
  amount = each("0", "-1", "1.005", "1e30", "null")
  expect complaint([bought, refunded_with(`"id":"r1","amount":` + amount)])
    .starts_with(`2: "amount"`)
}

test "a part refund that's sent twice is refused for its id" {
  part = refunded_with(`"id":"r1","amount":` + each("1", "100"))
  expect complaint([part, bought, part]) == "3: the member already has a refund with this id"
}

test "damaged input is refused or answered, without a panic" (position: u16, new_byte: u8?) {
  part = refunded_with(`"id":"r1","amount":10.25`)
  var input = concat([bought, "\n", refunded, "\n", offered, "\n", part])
  index = Int(position) % input.size
  if new_byte is some(byte) { input[index] = byte } else { input.truncate(index) }
  members = read_members(Program.new(sample_terms()), input) catch _ { return }
  for _, member in members { _ = standing_on(member, "2026-03-15") }
}
