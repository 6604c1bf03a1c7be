// Which senders are waiting to be saved. saver.stet writes them to the disk.
part of park

pub fn Park.is_saved(self) -> Bool { @unsaved.is_empty() }

// Whether each of these senders is waiting to be saved, and is just as the park has it.
pub spec fn Park.has_unsaved(self, senders: Map<Name, Sender>) -> Bool {
  every name: Name {
    if senders.has(name) {
      @unsaved.has(name) and identical(senders.get(name), @senders.get(name))
    }
  }
}

// As many of the unsaved senders as one save can take.
pub fn Park.next_save(self) -> Map<Name, Sender> {
  claim @has_unsaved(result) and fits_one_save(result)
  claim result.is_empty() == @unsaved.is_empty()

  fill_one_save(@unsaved, @senders)
}

// Call this once the senders from `next_save` are on disk.
pub fn Park.mark_saved(edit self, senders: Map<Name, Sender>) {
  claim identical(self, Park { ..old self, unsaved: @unsaved })
  claim every name: Name {
    @unsaved.has(name) == ((old @unsaved).has(name) and not senders.has(name))
  }

  claim every name, _ in senders {
    if (old @unsaved).has(name) { @unsaved.size < old @unsaved.size }
  }

  for name, _ in senders { @unsaved.swap_remove(name) }
}
