// The lines that clients send.
import time
import ./harbour { Change, Report }
import ./papers { Allowance, Charter, DailyRate, Money }
import ./ships { Name, Terms }

pub type Request =
  | change(Change)
  | status(Name)
  | statement(Name)
  | wait(Name, timeout: Duration)
  | queue
  | berths
  | clock(true_time: Moment)

// Returns the token in a connection's first line.
pub fn parse_login(line: Str) -> Str? { line.strip_prefix("LOGIN ") }

pub fn parse(line: Str) -> Request? {
  match line.words().list() {
    ["NOTICE", ship, terms, period] => {
      notice = Report.notice(try Terms.from_name(terms), try parse_seconds(period))
      :change(:report(try parse_name(ship), notice))
    }
    ["ARRIVE", ship] => :change(:report(try parse_name(ship), :arrival))
    ["MOOR", ship] => :change(:report(try parse_name(ship), :mooring))
    ["SAIL", ship] => :change(:report(try parse_name(ship), :sailing))
    ["CHARTER", ship, allowed, demurrage, despatch] => {
      charter = try parse_charter(allowed, demurrage, despatch)
      :change(:report(try parse_name(ship), :charter(charter)))
    }
    ["AMEND", ship, allowed, demurrage, despatch] => {
      charter = try parse_charter(allowed, demurrage, despatch)
      :change(:report(try parse_name(ship), :amendment(charter)))
    }
    ["STOP", ship, reason] =>
      :change(:report(try parse_name(ship), :stoppage(try parse_name(reason))))
    ["RESUME", ship] => :change(:report(try parse_name(ship), :resumption))
    ["DONE", ship] => :change(:report(try parse_name(ship), :completion))
    ["RELEASE", berth] => :change(:release(try parse_name(berth)))
    ["CLOSE", berth] => :change(:close(try parse_name(berth)))
    ["STATUS", ship] => :status(try parse_name(ship))
    ["STATEMENT", ship] => :statement(try parse_name(ship))
    ["WAIT", ship] => :wait(try parse_name(ship), forever)
    ["WAIT", ship, timeout] => {
      :wait(try parse_name(ship), Duration.from_seconds(try parse_seconds(timeout)))
    }
    ["QUEUE"] => :queue
    ["BERTHS"] => :berths
    ["CLOCK", true_time] => :clock(try parse_time(true_time))
    else => none
  }
}

pub fn parse_name(word: Str) -> Name? { Name.of(word.lower_ascii()) }

fn parse_charter(allowed: Str, demurrage: Str, despatch: Str) -> Charter? {
  Charter {
    allowed: try Allowance.of(try parse_seconds(allowed)),
    demurrage: try parse_rate(demurrage),
    despatch: try parse_rate(despatch),
  }
}

// A notice period, an allowance and a timeout are all written in one way, and are at most a year.
type Seconds = Int where 0 <= it <= 365 * 24 * 3600

// Reads a length of time such as 6h, 90m or 30s.
fn parse_seconds(word: Str) -> Seconds? {
  for (unit, seconds) in [("h", 3600), ("m", 60), ("s", 1)] {
    digits = word.strip_suffix(unit) else continue
    count = try Seconds.of(try digits.parse_digits(10))
    return Seconds.of(count * seconds)
  }

  none
}

// Reads a rate with no decimals or two, such as 24000 or 9000.25.
fn parse_rate(word: Str) -> DailyRate? {
  (whole, decimals) = word.cut('.')
  if whole.parse_digits(10) is none { return none }
  if decimals is some(digits) and (digits.size != 2 or digits.parse_digits(10) is none) {
    return none
  }

  DailyRate.of(try Money.read(word))
}

// Reads a time as a statement writes it, which is in UTC and in whole seconds.
fn parse_time(word: Str) -> Moment? {
  at = Moment.from_seconds((try time.parse(word)).seconds())
  if word == "{time.Timestamp.of(at)}" { at } else { none }
}

expect parse("NOTICE aurora wibon 6h") == :change(:report("aurora", :notice(:wibon, 21_600)))
expect parse(each("NOTICE aurora dock 6h", "NOTICE aurora port")) is none
expect parse_seconds(each("8760h", "525600m", "31536000s")) == 31_536_000
expect parse_seconds("0s") == 0
expect parse_seconds(each("8761h", "6", "h", "-1h", "+1h", "1.5h", "9223372036854775807h")) is none

expect parse("CHARTER aurora 24h 18000.50 9000") == :change(:report("aurora", :charter(Charter {
  allowed: 86_400,
  demurrage: 18_000.5,
  despatch: 9000,
})))

expect parse("CHARTER aurora {each("1s", "8760h")} 0 0") is not none
expect parse("CHARTER aurora {each("0s", "8761h", "24", "")} 0 0") is none

expect parse("AMEND Aurora 90m 9999999.99 0") == :change(:report("aurora", :amendment(Charter {
  allowed: 5400,
  demurrage: 9_999_999.99,
  despatch: 0,
})))

expect parse("AMEND aurora {each("8761h 1 1", "1h 10000000 1", "1h 1 -1", "1h 1 1 1")}") is none
expect parse_rate("9999999.99") == 9_999_999.99
expect parse_rate(each("7", "7.00", "007", "{"0".repeat(200)}7")) == 7
expect parse_rate(each("10000000", "1.5", "1.500", "1.", ".50", "1.-5", "1.e1", "1.00.00")) is none
expect parse_rate(each("-0", "+1", "1e3", "1,000", "1_000", "9".repeat(18), "9".repeat(30))) is none
expect parse("STOP aurora Rain") == :change(:report("aurora", :stoppage("rain")))
expect parse("STOP aurora {each("", "heavy rain", "rain!", "a".repeat(65))}") is none
expect parse("ARRIVE Aurora/12") == :change(:report("aurora/12", :arrival))
expect parse("ARRIVE {"a".repeat(64)}") is not none
expect parse("ARRIVE {"a".repeat(65)}") is none
expect parse(each("", "ARRIVE", "ARRIVE a b", "ARRIVE å", "arrive a")) is none
expect parse("CLOCK 2027-03-01T09:12:00Z") == :clock(Moment.from_seconds(1_803_892_320))
expect parse_time(each("0000-01-01T00:00:00Z", "9999-12-31T23:59:59Z")) is not none
expect parse_time(each("now", "2027-02-30T09:12:00Z", "2027-03-01T09:12:00")) is none
expect parse_time(each("2027-03-01T09:12:00.5Z", "2027-03-01T10:12:00+01:00")) is none
expect parse_time(each("0000-01-01T00:00:00+23:59", "9999-12-31T23:59:59-23:59")) is none
