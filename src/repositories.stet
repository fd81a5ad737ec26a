// The repositories that a paper could be deposited in.
import ./copies { Archive, Host, RepositoryKind, Version, Versions }
import ./names { Name, Names }
import ./papers { Paper }

pub data Repository {
  name: Name,
  kind: RepositoryKind,
  versions: Versions,
  licenses: Names? = none,
  // If this is given, the repository only takes papers with an author from that university.
  university: Name? = none,
  // Whether it can keep a deposit closed until a later day. If not, to deposit is to make public.
  holds_embargoed: Bool,
}

pub fn Repository.host(self) -> Host {
  claim result is :repository(archive)
    and archive.name == @name
    and archive.kind == @kind
    and archive.holds_embargoed == @holds_embargoed

  :repository(@archive())
}

pub fn Repository.archive(self) -> Archive {
  Archive { name: @name, kind: @kind, holds_embargoed: @holds_embargoed }
}

pub fn Repository.takes(self, version: Version, license: Name) -> Bool {
  @versions.has(version) and names.allows(@licenses, license)
}

pub fn Repository.is_open_to(self, paper: Paper) -> Bool {
  // Any coauthor will do, by any of their affiliations.
  claim result
    == (@university is none or any author in paper.authors {
      any affiliation in author.affiliations { affiliation.university == @university }
    })

  university = @university else return true
  paper.authors.any(author => author.is_at(university))
}
