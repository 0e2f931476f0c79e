// The crew knows a case only by its name. Capitals and outer spaces can't be heard in a call, so
// names that differ only in those are the same.
import unicode
import ./cases { Case }

pub spec fn are_same(a: Str, b: Str) -> Bool { unicode.name_key(a) == unicode.name_key(b) }

// A case that has this name, apart from the one whose id is `except`.
pub fn namesake(all: [Case], name: Str, except: Int? = none) -> read Case? {
  claim (result is none) == every case in all { case.id == except or not are_same(case.name, name) }

  wanted = unicode.name_key(name)
  all.first_where(case => case.id != except and unicode.name_key(case.name) == wanted)
}

// The first of each set of cases that share a name.
pub fn shared(all: [Case]) -> List<Case> {
  keys = all.map(case => unicode.name_key(case.name))
  var found = List<Case>()
  for at, key in keys {
    if not keys[..at].has(key) and keys[at + 1..].has(key) { found.push(all[at]) }
  }

  found
}

// Gives "Sub" for "Sub 7". A number counts only if there's a space before it, so "K1" stays whole.
pub fn less_its_number(name: Str) -> Str {
  whole = unicode.trim(name)
  (before, some(last)) = whole.cut_last(' ') else return whole
  if last.bytes.all(byte => byte.is_digit()) { unicode.trim(before) } else { whole }
}

// Names are alike if they have the same family.
pub fn family(name: Str) -> Text { unicode.name_key(less_its_number(name)) }
