// Reads a saved website from its folder. Each file is named by its path from there, as in
// /a/b.html.
import io
import system { Stat }
import ./html_links { Found, HtmlLinks }
import ./page_files { has_page_extension, has_xhtml_extension, looks_like_page, sniffed_bytes }

// Each link to a folder gives all that's in it another name, so those multiply. This many in one
// name allow for /latest/api/, where both are links.
const max_folder_links = 2

const gzip_start: [u8; 2] = [0x1f, 0x8b]

pub data SavedPage { name: Text, found: Found }

// `skipped` has the symbolic links that lead nowhere, out of the folder or round in a circle,
// and those that are behind too many others.
pub data SavedCopy {
  pages: List<SavedPage> = [],
  other_files: List<Text> = [],
  skipped: List<Text> = [],
}

pub data UnreadablePage { name: Text, message: Text }
pub data GzippedPage { name: Text }

// A page that can't be read fails the whole call, since it may hold the only route to another.
pub fn SavedCopy.load(folder: Path) -> SavedCopy {
  // Suggestions that tie are in this order. The walk alone would put /a/b.html before /a.html.
  claim if succeeds {
    every at in 1..result.pages.size { result.pages[at - 1].name <= result.pages[at].name }
  }

  var saved = SavedCopy {}
  stat = io.stat(folder) else fail io.error(folder, :missing)
  saved.add_folder(folder, "", [stat], 0)
  saved.pages.sort_by(page => page.name[..])
  saved
}

fn SavedCopy.add_folder(edit self, top: Path, prefix: Str, ancestors: [Stat], links_above: Int) {
  for entry in io.list(path_of(top, prefix)) {
    name = "{prefix}/{entry.name}"
    path = path_of(top, name)
    target = if entry.stat.kind is :link { link_target(path) } else { entry.stat }
    links = links_above + if entry.stat.kind is :link { 1 } else { 0 }
    match target {
      some(stat) if stat.kind is :file => @add_file(path, name)
      some(stat) if stat.kind is not :folder => @other_files.push(name)
      some(stat)
          if links <= max_folder_links and not ancestors.any(above => above.is_same_file(stat)) => {
        @add_folder(top, name, ancestors + [stat], links)
      }
      else => @skipped.push(name)
    }
  }
}

// A path that's made in one step from the top lets a link lead anywhere in the copy, and no
// further.
fn path_of(top: Path, name: Str) -> Path {
  below = name.strip_prefix("/") else return top
  top.inside(below) else panic("a listing has only valid names")
}

fn link_target(link: Path) -> Stat? {
  io.stat(link) catch io.Error { reason: :denied | :invalid, .. } { none }
}

fn SavedCopy.add_file(edit self, path: Path, name: Str) {
  file = name.cut_last('/').1 else panic("a file's name begins with /")
  if not has_page_extension(file) and not looks_like_page(file, first_bytes(path)) {
    @other_files.push(name)
    return
  }

  contents = io.read(path)
  if has_page_extension(file) and contents.starts_with(gzip_start) { fail GzippedPage { name } }
  found = HtmlLinks.find(contents, has_xhtml_extension(file)) catch e {
    fail UnreadablePage { name, message: e.message }
  }

  @pages.push(SavedPage { name, found })
}

fn first_bytes(path: Path) -> List<u8> {
  var start = List.filled(sniffed_bytes, u8(0))
  size = io.open(path).read_at(0, edit start)
  start.truncate(size)
  start
}
