// Two sites that touch, where one lies on the other.

pub data Contact { upper: Size, lower: Size }

// Whether either of two sites lies on the other.
pub spec fn are_in_contact(contacts: [Contact], a: Size, b: Size) -> Bool {
  contacts.has(Contact { upper: a, lower: b }) or contacts.has(Contact { upper: b, lower: a })
}
