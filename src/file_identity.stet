// Tells whether a file is still the one that was seen earlier, without reading it or keeping it
// open.
import unix { Metadata }

pub fn is_same(earlier: Metadata, now: Metadata) -> Bool {
  // Another file isn't taken for it, and nor is a save that has changed its size or its date.
  claim if result {
    now.device == earlier.device
      and now.inode == earlier.inode
      and now.size == earlier.size
      and now.modified == earlier.modified
  }

  // Reading a file doesn't change it.
  claim if now == (Metadata { ..earlier, accessed: now.accessed }) { result }

  (now.device, now.inode) == (earlier.device, earlier.inode)
    and (now.size, now.modified) == (earlier.size, earlier.modified)
    and not may_be_made_again(earlier, now)
}

// A new file often gets the inode of one that was just removed, and `cp -p` gives it an old date.
// Then only `changed` shows it. But that also moves with the details below, which aren't the page's
// contents.
fn may_be_made_again(earlier: Metadata, now: Metadata) -> Bool {
  now.changed != earlier.changed
    and (now.mode, now.user, now.group) == (earlier.mode, earlier.user, earlier.group)
    and (now.links, now.remote) == (earlier.links, earlier.remote)
}
