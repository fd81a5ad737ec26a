// A paper, with the authors and grants that decide which policies it's under.
import json { Json }
import time { Date }
import ./dates { Timeline }
import ./journals { Option }
import ./names { Name }
import ./records { Deposit }
import ./waivers { Waiver }

pub type Role = faculty | staff | postdoc | graduate_student | undergraduate

// An author can have another role at each of their universities.
pub data Affiliation { university: Name, role: Role }

pub data Author { name: Name, affiliations: List<Affiliation>, corresponding: Bool = false }

pub fn Author.is_at(self, university: Name) -> Bool {
  @affiliations.any(affiliation => affiliation.university == university)
}

pub type Authors = List<Author>
  where it.any(author => author.corresponding), "must include a corresponding author"

pub data Grant { funder: Name, number: Name, awarded: Date }

pub data Paper {
  title: Name,
  journal: Name,
  option: Name? = none,  // The journal's publishing option, if the authors have chosen one.
  dates: Timeline,
  authors: Authors,
  // This has no default, since forgetting it would silently leave out every funder's policy.
  grants: List<Grant>,
  waivers: List<Waiver> = [],    // Those that have been granted.
  deposits: List<Deposit> = [],  // Those that have been made.
}

pub Paper is Json

pub fn is_available(option: Option, paper: Paper) -> Bool {
  // Only the choice of another option rules one out.
  claim result == not (paper.option is some(chosen) and chosen != option.name)

  paper.option is none or paper.option == option.name
}
