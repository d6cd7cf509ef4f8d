// Saved pages for tests, which don't have to be read from a disk or parsed.
import ./html_links { Found }
import ./link_map { LinkMap }
import ./saved_copy { SavedCopy, SavedPage }

pub fn saved_page(name: Str, references: [Text] = [], base: Text? = none) -> SavedPage {
  SavedPage { name, found: Found { base, references, reencoded: [] } }
}

// An outline has a line for each page, with its name and then its links, as in "a.html b.html
// ?p=2".
pub fn outlined(outline: [Text]) -> List<SavedPage> {
  outline.map(line => {
    words = line.split(' ').map(word => Text(word))
    saved_page("/{words[0]}", words[1..])
  })
}

pub fn map_of(pages: [SavedPage], starts: [Text] = ["/"], hosts: [Text] = []) -> LinkMap {
  LinkMap.of(SavedCopy { pages }, starts, hosts)
}
