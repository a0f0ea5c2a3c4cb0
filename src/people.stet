// The three people at the table.

pub type Partner = partner1 | partner2
pub type Person = partner(Partner) | photographer

pub fn Person.name(self) -> Str {
  match self {
    :partner(partner) => partner.name
    :photographer => "photographer"
  }
}

pub fn person_named(name: Str) -> Person? {
  claim every person: Person { (result == person) == (name == person.name()) }

  if name == "photographer" { :photographer } else { :partner(try Partner.from_name(name)) }
}
