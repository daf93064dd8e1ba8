part of addressee

spec fn has_owners(ids: [PersonId], name: Written, people: [Person]) -> Bool {
  every person in people { not is_own_name(name, person.names) or ids.has(person.id) }
}
