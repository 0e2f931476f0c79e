import ./fixtures { crate }

fn shared_among(given: List<Text>) -> List<Text> {
  shared(List.filled_by(given.size, id => Case { ..crate(id), name: given[id] })).map(it => it.name)
}

test shared_among {
  []                                      => []
  ["Sub", "Sub 1", "Su b"]                => []
  ["Sub", "Keys", " sub", "SUB "]         => ["Sub"]
  ["Keys", "Sub", "Sub", "Drums", "keys"] => ["Keys", "Sub"]
}
