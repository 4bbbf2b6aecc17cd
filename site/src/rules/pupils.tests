// The links and lists that the class page's tests share.
import ./roll { Reason, Roll, read_list }
import ./summary { Shelf }

pub const code_a = "0e784e34.4812_80_50_50_90_40_10"

pub const a = "http://bell.example/?report={code_a}"
pub const b = "http://bell.example/?report=dee5df3a.206_50_10_15_0_20_20"
pub const c = "http://bell.example/?report=d7a6ec18.31_40_0_10_-10_-50_-20"
pub const d = "http://bell.example/?report=9d285ced.719600_10_25_-20_15_-30_5"
pub const e = "http://bell.example/?report=29e8d309.58_-30_70_90_-85_100_-100"
pub const f = "http://bell.example/?report=83666dc3.77_45_25_-10_20_-65_-20"
pub const g = "http://bell.example/?report=2d03b64f.4812_60_10_0_20_20_20"

pub const six_links = [a, b, c, d, e, f].join("\n")
pub const six_desks = "Desk A {a}\nDesk B {b}\nDesk C {c}\nDesk D {d}\nDesk E {e}\nDesk F {f}"
pub const seven_desks = "{six_desks}\nDesk A {g}"

pub const nine_untidy_lines = [
  "Desk A: {a} thanks",
  "   ",
  "{b}",
  "Desk X,{a}&from=mail",
  "Desk C absent",
  "Desk D {d} {e}",
  "Desk F {f.first_bytes(f.size - 1)}",
  "Desk G /?report=4812_60_10_0_20_20_20",
  "Desk C\t{c.replace("http://bell.example", "https://school.example/maths")}",
].join("\n")

pub const eight_lines =
  [a, "", b, a, "absent", "{d} {e}", "{f.first_bytes(f.size - 1)}", c].join("\n")

// Reads a list as a tab does that has read no other.
pub fn roll_of(text: Str) -> Roll {
  var shelf = Shelf()
  read_list(text, edit shelf)
}

pub fn reasons_in(text: Str) -> List<Reason> { roll_of(text).left_out.map(left => left.reason) }
