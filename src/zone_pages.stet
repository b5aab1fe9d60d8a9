// Makes the pages of a full copy and of a difference.
part of zone

// Returns the first name after `after` that's in the zone or in its history.
fn Zone.next_name(self, after: Name?) -> Name? {
  claim if result is some(next) { follows(next, after) }
  claim every name: Name {
    if follows(name, after) and precedes(name, result) { @is_unknown(name) }
  }

  present = @names.all().after(after).limit(1).keys()
  past = @past.all().after(after).limit(1).keys().map(key => key.0)
  (present + past).min()
}

// Returns the page of a full copy that follows the name `after`, or with none the first page.
// Names come in order.
pub fn Zone.full_page(self, version: Version, after: Name?, max_size: PageSize) -> Page {
  require @holds(version)

  // **Full copies.** What's sent for a name is exactly the records that it had at that version.
  claim every entry in result.entries {
    if @is_valid() {
      entry.removed.is_empty() and entry.added == @had(entry.name, version) and not entry.is_empty()
    }
  }

  // Names come in order after the cursor, so none comes twice.
  claim every entry in result.entries { follows(entry.name, after) }
  claim every j in 0..result.entries.size {
    every i in 0..j { result.entries[i].name < result.entries[j].name }
  }

  // No name is left out, from the cursor as far as the page reaches.
  claim every name: Name {
    if @is_valid()
        and follows(name, after)
        and not @had(name, version).is_empty()
        and not result.has(name) {
      not result.is_last and every entry in result.entries { entry.name < name }
    }
  }

  var page = Page.new(), last = after
  while @next_name(last) is some(name) {
    invariant after is none or (after is some(first) and not follows(first, last))
    invariant every entry in page.entries {
      follows(entry.name, after) and not follows(entry.name, last)
    }

    invariant every done: Name {
      if @is_valid()
          and follows(done, after)
          and not follows(done, last)
          and not @had(done, version).is_empty() {
        page.has(done)
      }
    }

    added = @records_at(name, version)
    if not added.is_empty()
        and not page.try_add(Difference { name, removed: [], added }, max_size) {
      break
    }

    last = name
  }

  page
}

// Returns the page of a difference that follows the name `after`, or with none the first page.
// Names come in the order of their first change after `base`, so the cost depends on how much has
// changed, and not on the size of the zone or of the rest of its history.
pub fn Zone.difference_page(
  self,
  base: Version,
  target: Version,
  after: Name?,
  max_size: PageSize,
) -> Page {
  require @holds(base), @holds(target), base <= target

  // **Differences.** What's sent for a name is exactly its net change between the two versions.
  claim if succeeds and @is_valid() {
    every entry in result.entries {
      entry.leads(@had(entry.name, base), @had(entry.name, target)) and not entry.is_empty()
    }
  }

  // It only fails for a cursor that didn't change between them.
  claim if fails and @is_valid() {
    after is some(name) and @first_change(name, base) > target and not @differs(name, base, target)
  }

  // Names come in order after the cursor, so none comes twice.
  claim if succeeds {
    every entry in result.entries { @place_of(entry.name, base) > @place_of(after, base) }
  }

  claim if succeeds { @are_in_place_order(result.entries, base) }

  // No name that differs is left out, from the cursor as far as the page reaches.
  claim every name: Name {
    if succeeds
        and @is_valid()
        and @differs(name, base, target)
        and @place_of(name, base) > @place_of(after, base)
        and not result.has(name) {
      not result.is_last
        and every entry in result.entries { @place_of(entry.name, base) < @place_of(name, base) }
    }
  }

  prove every name: Name {
    if @differs(name, base, target) { @first_change(name, base) <= target }
  } by {
    if @first_change(name, base) > target { quiet_versions_are_alike(self, name, base, target) }
  }

  var place: Place = (base + 1, "")
  if after is some(last) {
    changed = @next_change(last, base) else fail Rejection.cursor
    if changed > target { fail Rejection.cursor }
    place = (changed, last)
  }

  var page = Page.new()
  while @change_after(place) is some((name, changed)) and changed <= target {
    invariant page.is_last and place.0 > base and place >= @place_of(after, base)
    invariant every entry in page.entries {
      @place_of(after, base) < @place_of(entry.name, base) <= place
    }

    invariant every done: Name {
      if @is_valid()
          and @differs(done, base, target)
          and @place_of(after, base) < @place_of(done, base) <= place {
        page.has(done)
      }
    }

    invariant if @is_valid() {
      every entry in page.entries {
        entry.leads(@had(entry.name, base), @had(entry.name, target)) and not entry.is_empty()
      }
    }

    place = (changed, name)
    if @next_change(name, base) != changed { continue }  // Its first change has covered it.
    prove changed == @first_change(name, base)
    difference = differences.between(name, @records_at(name, base), @records_at(name, target))
    if not difference.is_empty() and not page.try_add(difference, max_size) { break }
  }

  page
}
