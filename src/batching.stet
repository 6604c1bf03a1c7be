// How much the server takes on at once: the requests in a batch, and the senders in a save.
import ./heartbeat { Name }
import ./layout { max_zones }
import ./sender { Sender }

// The loop hears up to this many requests, and then saves them with one sync of the disk.
pub const max_batch_size = 256

// In stamps and verdicts. This is about 7 MB.
const max_save_size = 130_000

// One save holds a whole batch of the longest heartbeats.
expect max_batch_size * (1 + max_zones) <= max_save_size

// A sender is saved whole, so one that's over the limit by itself goes alone.
pub spec fn fits_one_save(senders: Map<Name, Sender>) -> Bool {
  senders.size <= 1 or senders.values().sum(sender => 1 + sender.verdicts.size) <= max_save_size
}

// The records of as many of the named senders as one save can take.
pub fn fill_one_save(names: Set<Name>, records: Map<Name, Sender>) -> Map<Name, Sender> {
  claim fits_one_save(result)

  var senders = Map<Name, Sender>(), room = max_save_size
  for name in names {
    invariant 0 <= room <= max_save_size - senders.values().sum(sender => 1 + sender.verdicts.size)

    sender = records.get(name) else panic("an unsaved sender has a record")
    size = 1 + sender.verdicts.size
    if size <= room or senders.is_empty() { senders[name] = sender }
    if size > room { break }
    room -= size
  }

  senders
}
