// The lines that clients send.
import ./harbour { Change }
import ./ships { Name }

pub type Request = change(Change) | status(Name)

// Returns the token in a connection's first line.
pub fn parse_login(line: Str) -> Str? { line.strip_prefix("LOGIN ") }

pub fn parse(line: Str) -> Request? {
  match line.words().list() {
    ["ARRIVE", ship] => :change(:report(try parse_name(ship), :arrival))
    ["STATUS", ship] => :status(try parse_name(ship))
    else => none
  }
}

fn parse_name(word: Str) -> Name? { Name.of(word.lower_ascii()) }

expect parse("ARRIVE Aurora/12") == :change(:report("aurora/12", :arrival))
expect parse("ARRIVE {"a".repeat(64)}") is not none
expect parse("ARRIVE {"a".repeat(65)}") is none
expect parse(each("", "ARRIVE", "ARRIVE a b", "ARRIVE å", "arrive a")) is none
