import ./fixtures { crate, drafted, named }

fn shared_among(given: List<Text>) -> List<Text> {
  shared(List.filled_by(given.size, id => Case { ..crate(id), name: given[id] })).map(it => it.name)
}

test shared_among {
  []                                      => []
  ["Sub", "Sub 1", "Su b"]                => []
  ["Sub", "Keys", " sub", "SUB "]         => ["Sub"]
  ["Keys", "Sub", "Sub", "Drums", "keys"] => ["Keys", "Sub"]
}

test less_its_number {
  "Sub"                      => "Sub"
  "Amp rack 12"              => "Amp rack"
  " Sub  007 "               => "Sub"
  "Sub 99999999999999999999" => "Sub"
  "Sub 1 2"                  => "Sub 1"
  "K1"                       => "K1"
  "Sub 1a"                   => "Sub 1a"
  "Sub -1"                   => "Sub -1"
  " 808"                     => "808"
  ""                         => ""
}

fn are_alike(a: Str, b: Str) -> Bool { family(a) == family(b) }

test are_alike {
  "Sub", "sub 7"          => true
  "Éclair 1", "éCLAIR 20" => true
  "K1", "K2"              => false
  "Sub 1", "Subs 2"       => false
  "Sub 1", "Sub 1 2"      => false
  "1", "2"                => false
}

test "copies have like names, even if the name that was typed ends in a number" {
  var pack = drafted([])
  pack.add_copies(named(each("Sub", "Mac 700", "K1", "808"), crate(0)), 12)
  expect pack.cases.size == 12 and pack.cases.all(it => are_alike(it.name, pack.cases[0].name))
}
