// loyalty TERMS ACTIVITY
//
// A small command that drives the library in loyalty/.
import cli
import io
import json { Json }
import system
import time
import ./activity
import ./loyalty/loyalty { Day, Member, Program, Standing, Terms }
import ./report

// Shows each member's loyalty tier, why they hold it and what it takes to keep it.
data Options {
  terms: cli.File,           // the tiers and their thresholds, as JSON
  activity: cli.FileOrDash,  // purchases, refunds and trials, as lines of JSON
  on: Day?,                  // the day to report on (default: today in UTC)
  member: Text?,             // show only this member
  history: Bool,             // also list the claims that have ended, and older losses to refunds
  as_json: Bool,             // print each whole standing as a line of JSON
}

Options is cli.Cli {
  terms as "TERMS",
  activity as "ACTIVITY",
  on as "--on DATE",
  member as "--member NAME",
  as_json as "--json"
}

data MemberStanding is Json { member: Text, standing: Standing }

data Refused { message: Text }

fn load_program(file: cli.File) -> Program {
  contents = io.read(file.path())
  Program.new(json.decode_strict<Terms>(contents)) catch e {
    fail Refused { message: "{file.text()}: {e}" }
  }
}

fn load_members(program: Program, file: cli.FileOrDash) -> Map<Text, Member> {
  contents = io.reader_or_stdin(file.path()).read_all()
  activity.read_members(program, contents) catch e {
    fail Refused { message: "{file.text()}:{e.number}: {e.reason}" }
  }
}

fn chosen_names(members: Map<Text, Member>, wanted: Text?) -> List<Text> {
  argument = wanted else return members.keys().sorted()

  // An argument comes with some of its bytes escaped, and the activity's names don't.
  if system.raw_name_bytes(argument).into_text() is some(name) and members.has(name) {
    return [name]
  }

  fail Refused { message: "there's no activity for member {argument}" }
}

fn run(options: Options) {
  program = load_program(options.terms)
  members = load_members(program, options.activity)
  names = chosen_names(members, options.member)
  today: Day = options.on else time.date(Clock.now())
  io.with_stdout(add => {
    for at, name in names {
      standing = Standing.new(members[name], today)
      if options.as_json {
        add(json.encode(MemberStanding { member: name, standing }) + "\n")
      } else {
        if at > 0 { add("\n") }
        add(report.describe(name, standing, program.visit_minimum(), options.history))
      }
    }
  })
}

fn main() -> u8 {
  options = cli.read<Options>("loyalty") catch e { return cli.report(e) }
  run(options) catch failure {
    return match failure {
      Refused(refused) => io.report(1, "loyalty: {system.unquoted_line(refused.message)}")
      io.Error(e) => io.report(2, "loyalty: {e}")
    }
  }

  0
}
