// One page of a transfer.
import codec
import sha256
import ./differences { Difference }
import ./records { Name }
import ./serials { Serial }

pub const max_page_size = 1 << 20

// The most that a page's record lines take, unless they all belong to one name.
pub type PageSize = Int where 1 <= it <= max_page_size

pub type Page {
  pub readonly entries: List<Difference> = [],
  pub readonly size: Size = 0,
  pub readonly is_last: Bool = true,
}
  // So there's always a name to resume from.
  claim @is_last or not @entries.is_empty()
  claim @size == @entries.sum(entry => entry.bytes())

pub fn Page.new() -> Page { Page {} }

pub spec fn Page.has(self, name: Name) -> Bool {
  any entry in @entries { entry.name == name }
}

// Adds all of a name's lines or none of them. An empty page takes any name, however large.
pub fn Page.try_add(edit self, entry: Difference, max_size: PageSize) -> Bool {
  claim @entries == if result { old @entries + [entry] } else { old @entries }
  claim if old @entries.is_empty() { result }
  claim if result { @size <= max_size or @entries.size == 1 }
  claim @is_last == (result and old @is_last)

  size = @size + entry.size()
  if size > max_size and not @entries.is_empty() {
    @is_last = false
    return false
  }

  @entries.push(entry)
  @size = size
  true
}

// Where the next page begins, or none if this is the last.
pub fn Page.next_cursor(self) -> Name? {
  if @is_last { none } else { @entries.last()?.name }
}

// The digest covers the heading too, so a page can't pass for another one, or for the last.
pub fn Page.reply(self, id: Str, serial: Serial, after: Name?) -> Text {
  line_count = @entries.sum(entry => entry.removed.size + entry.added.size)
  ending = if @is_last { "last" } else { "more" }
  var text = "PAGE {id} {serial} {after else "."} {line_count} {ending}\n"
  for entry in @entries { entry.write(edit text) }
  text.add("CHECK {codec.hex(sha256.sha256(text))}\n")
  text
}
