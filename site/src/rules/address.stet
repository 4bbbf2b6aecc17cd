// The kinds of address that the page has: what each one opens, and how it's written.
import url

pub type Address = report(code: Text) | own_class | shared_class(code: Text) | mangled_report | game

// If an address is of several kinds, the first of these wins.
pub fn Address.read(written: Str) -> Address {
  (before_fragment, fragment) = written.cut('#')
  query = before_fragment.cut('?').1 else return :game

  if url.find_param(query, "report") is some(code) { return :report(code) }
  if has(query, "class") { return :own_class }
  if has(query, "roll") or has_mangled(query, "roll") {
    return :shared_class((fragment else "").percent_decode_lenient().utf8_lossy())
  }

  if has_mangled(query, "report") { :mangled_report } else { :game }
}

fn has(query: Str, name: Str) -> Bool { url.find_param(query, name) is not none }

// A mail program may escape the "#" or "=" that follows a name, which runs the name into its code.
// If it was escaped twice, a "%" is left there.
fn has_mangled(query: Str, name: Str) -> Bool {
  url.parse_query(query).any(param => {
    ["#", "=", "%"].any(mark => param.name.starts_with("{name}{mark}"))
  })
}

// These lead from one part of the page to another.
pub const to_game: Href = "./"
pub const to_own_class: Href = "./?class"
pub fn to_report(code: Str) -> Href { "./?report={code}" }

// These follow the page's own address, in a link that's to be sent.
pub fn report_ending(code: Str) -> Text { "?report={code}" }

// A browser never sends what follows the "#" to a server. This isn't "?class", or a link that was
// cut there would show the tab's own class.
pub fn class_ending(code: Str) -> Text { "?roll#{code}" }
