// Recognizes a link that was rewritten on its way here.
import url

// Escaping the "#" or "=" that follows a name in the query runs the name into its code. If it was
// escaped twice, a "%" is left there.
pub fn has_mangled(address: Str, name: Str) -> Bool {
  query = address.cut('#').0.cut('?').1 else return false
  url.parse_query(query).any(param => {
    ["#", "=", "%"].any(mark => param.name.starts_with("{name}{mark}"))
  })
}
