part of samples

spec fn has_untitled(lines: [Text], first: Str, last: Str) -> Bool {
  (any line in lines { line == "{first} {last}" })
    and if spelling.initial(first) returns initial {
      any line in lines { line == "{initial}. {last}" }
    }
}

// The current name's lines are of other kinds.
spec fn has_if_former(lines: [Text], first: Str, last: Str, names: Names) -> Bool {
  (first == names.first and last == names.last) or has_untitled(lines, first, last)
}

spec fn has_titled(lines: [Text], title: Title, first: Str, last: Str) -> Bool {
  (any line in lines { line == "{title.label} {last}" })
    and any line in lines { line == "{title.label} {first} {last}" }
}

spec fn has_pair(samples: [Sample], one: Person, other: Person) -> Bool {
  any sample in samples {
    sample.made_for.has(one.id) and sample.made_for.has(other.id)
  }
}
