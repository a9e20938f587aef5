// Parses the lines that the director and the sound crew send. README.md describes them.
import ./acoustics { Celsius, Delay }
import ./bars { BarNumber, BarRange }
import ./grid { Tempo }
import ./parade { Name }
import ./pattern { Pattern }
import ./score { Form, Part }

pub type Request = change(Change) | set_delay(Name, Delay) | query(Query)

pub type Change =
  | section(Name, Pattern)
  | truck(Name)
  | air(Celsius)
  | remove(Name)
  | lead(Name)
  | add_break(Name?, BarRange)  // none stands for every section
  | clear_breaks(Name?)
  | form(Form?)
  | add_part(Name?, Part)
  | clear_parts(Name?)
  | go_to(bar: Int?, form_bar: Int)  // none stands for the next
  | start(Int?, Tempo)               // none stands for now
  | tempo(Tempo)

pub type Query = plan | status | hears(Name) | delays | counts

// After `:unknown_command` the connection closes, since the client may speak another protocol.
pub type Mistake =
  | unknown_command
  | bad_name
  | bad_pattern
  | bad_bars
  | bad_time
  | bad_tempo
  | bad_delay
  | bad_air

pub fn parse(line: Str) -> Request fails Mistake {
  match line.words().list() {
    ["SECTION", name, rhythm] => :change(:section(parse_name(name), parse_pattern(rhythm)))
    ["TRUCK", name] => :change(:truck(parse_name(name)))
    ["AIR", celsius] =>
      :change(:air(Celsius.of(celsius.to_float() else fail :bad_air) else fail :bad_air))
    ["REMOVE", name] => :change(:remove(parse_name(name)))
    ["LEAD", name] => :change(:lead(parse_name(name)))
    ["BREAK", name, first, last] =>
      :change(:add_break(parse_name_or_all(name), parse_range(first, last) else fail :bad_bars))
    ["UNBREAK", name] => :change(:clear_breaks(parse_name_or_all(name)))
    ["FORM", "none"] => :change(:form(none))
    ["FORM", bars] => :change(:form(Form.of(bars.to_int() else fail :bad_bars) else fail :bad_bars))
    ["PART", name, first, last, rhythm] =>
      :change(:add_part(parse_name_or_all(name), parse_part(first, last, rhythm)))
    ["UNPART", name] => :change(:clear_parts(parse_name_or_all(name)))
    ["GOTO", "next", form_bar] => :change(:go_to(none, parse_bar(form_bar)))
    ["GOTO", bar, form_bar] => :change(:go_to(parse_bar(bar), parse_bar(form_bar)))
    ["START", "now", tempo] => :change(:start(none, parse_tempo(tempo)))
    ["START", time, tempo] => :change(:start(time.to_int() else fail :bad_time, parse_tempo(tempo)))
    ["TEMPO", tempo] => :change(:tempo(parse_tempo(tempo)))
    ["DELAY", name, ms] =>
      :set_delay(parse_name(name), Delay.of(ms.to_int() else fail :bad_delay) else fail :bad_delay)
    ["PLAN"] => :query(:plan)
    ["STATUS"] => :query(:status)
    ["HEARS", name] => :query(:hears(parse_name(name)))
    ["DELAYS"] => :query(:delays)
    ["COUNTS"] => :query(:counts)
    else => fail :unknown_command
  }
}

fn parse_name(word: Str) -> Name fails Mistake { Name.of(word) else fail :bad_name }

fn parse_name_or_all(word: Str) -> Name? fails Mistake {
  if word == "*" { none } else { parse_name(word) }
}

fn parse_bar(word: Str) -> Int fails Mistake { word.to_int() else fail :bad_bars }

fn parse_range(first_word: Str, last_word: Str) -> BarRange? {
  first = try BarNumber.of(try first_word.to_int())
  last = try BarNumber.of(try last_word.to_int())
  if first <= last { BarRange { first, last } } else { none }
}

fn parse_pattern(word: Str) -> Pattern fails Mistake { pattern.parse(word) else fail :bad_pattern }

fn parse_part(first: Str, last: Str, rhythm: Str) -> Part fails Mistake {
  bars = parse_range(first, last) else fail :bad_bars
  Part { bars, pattern: if rhythm == "rest" { none } else { parse_pattern(rhythm) } }
}

fn parse_tempo(word: Str) -> Tempo fails Mistake {
  Tempo.of(word.to_float() else fail :bad_tempo) else fail :bad_tempo
}
