// Cuts a transfer into pages.
import codec
import sha256
import ./differences { Difference }
import ./plans { Plan }
import ./records { Name }
import ./serials { serial_of }
import ./zone { Zone }

// The most that a page's record lines take, unless they all belong to one name.
pub type PageSize = Int where 1 <= it <= 1 << 20

pub type Page { entries: List<Difference> = [], size: Size = 0, is_last: Bool = true }

// Adds all of a name's lines or none of them. An empty page takes any name, however large.
fn Page.try_add(edit self, entry: Difference, max_size: PageSize) -> Bool {
  claim @entries == if result { old @entries + [entry] } else { old @entries }
  claim if old @entries.is_empty() { result }
  claim if result { @size <= max_size or @entries.size == 1 } else { not @is_last }

  size = @size + entry.size()
  if size > max_size and not @entries.is_empty() {
    @is_last = false
    return false
  }

  @entries.push(entry)
  @size = size
  true
}

// Returns the page that follows the name `after`, or with none the first page.
pub fn cut(zone: Zone, plan: Plan, after: Name?, max_size: PageSize) -> Page {
  var page = Page {}
  plan.walk(zone, after, entry => page.try_add(entry, max_size))
  page
}

// The digest covers the heading too, so a page can't pass for another one, or for the last.
pub fn Page.reply(self, id: Str, plan: Plan, after: Name?) -> Text {
  line_count = @entries.sum(entry => entry.removed.size + entry.added.size)
  ending = if @is_last { "last" } else { "more" }
  var text = "PAGE {id} {serial_of(plan.target)} {after else "."} {line_count} {ending}\n"
  for entry in @entries { entry.write(edit text) }
  text.add("CHECK {codec.hex(sha256.sha256(text))}\n")
  text
}
