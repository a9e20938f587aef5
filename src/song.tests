// What the drummers have learned from the director's lines. It's read without the server's help, so
// that the tests check the server against it.
import ./parade { Name }

pub data Song {
  form: Int? = none,
  sheets: Map<Name, Sheet> = Map(),  // in the order that the sections were added
  calls: Map<Int, Int> = Map(),      // the bar of the song that the mestre calls for in some bars
}

// One section's music. Its latest part comes first.
pub data Sheet { rhythm: Text, parts: List<Passage> = [], breaks: List<(Int, Int)> = [] }

pub data Passage { first: Int, last: Int, rhythm: Text }

// A GOTO is only said to the server. The drummers go by the mestre's `calls`.
pub fn Song.learn(edit self, line: Str) {
  match line.words().list() {
    ["FORM", "none"] => {
      @form = none
      @learn("UNPART *")
    }
    ["FORM", bars] => @form = number(bars)
    ["SECTION", name, rhythm] => @sheets.get_or_insert(
      Name.of(name) else panic("a bad name"),
      Sheet { rhythm },
    ).rhythm = rhythm
    ["REMOVE", name] => @sheets.retain((each, _) => each != name)
    ["PART", name, first, last, rhythm] => for each in @named(name) {
      @sheets[each].parts.insert(0, Passage { first: number(first), last: number(last), rhythm })
    }
    ["UNPART", name] => for each in @named(name) { @sheets[each].parts.clear() }
    ["BREAK", name, first, last] => for each in @named(name) {
      @sheets[each].breaks.push((number(first), number(last)))
    }
    ["UNBREAK", name] => for each in @named(name) { @sheets[each].breaks.clear() }
    else => {}
  }
}

fn Song.named(self, name: Str) -> List<Name> {
  @sheets.keys().filter(each => name == "*" or each == name)
}

fn number(word: Str) -> Int { word.to_int() else panic("it isn't a number") }

pub fn Song.form_bar(self, bar: Int) -> Int {
  form = @form else return bar
  called = @calls.keys().filter(each => each <= bar).max() else return (bar - 1) % form + 1
  (@calls[called] - 1 + bar - called) % form + 1
}

// One bar of what a section is written to play, or "rest".
pub fn Song.marks(self, name: Name, bar: Int) -> Text {
  at = @form_bar(bar)
  part = @sheets[name].parts.first_where(each => each.first <= at <= each.last)
    else return bar_of(@sheets[name].rhythm, at)
  bar_of(part.rhythm, at - part.first + 1)
}

// One bar of a rhythm that's played over and over from bar 1.
pub fn bar_of(rhythm: Str, bar: Int) -> Text {
  bars = rhythm.split('|').list()
  bars[(bar - 1) % bars.size]
}

// ## Plans that the tests of several subjects begin with

pub const no_part = "SECTION lead x...x..x\nSECTION tamborim x..x..x.|x.x.x...\nFORM 32"
pub const refrain = "{no_part}\nPART tamborim 17 32 xxxxxxxx"
