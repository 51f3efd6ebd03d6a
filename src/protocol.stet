// The lines that clients send.
import ./ships { Name }

pub type Request = arrive(Name)

pub fn parse(line: Str) -> Request? {
  match line.words().list() {
    ["ARRIVE", ship] => :arrive(try parse_name(ship))
    else => none
  }
}

fn parse_name(word: Str) -> Name? { Name.of(word.lower_ascii()) }

expect parse("ARRIVE Aurora/12") == :arrive("aurora/12")
expect parse("ARRIVE {"a".repeat(64)}") is not none
expect parse("ARRIVE {"a".repeat(65)}") is none
expect parse(each("", "ARRIVE", "ARRIVE a b", "ARRIVE å", "arrive a")) is none
