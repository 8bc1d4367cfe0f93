// Tells this copy's own saved file from one that something else has changed.
import sha256 { sha256 }

// Each version of the file that this copy may have left there.
pub type OwnVersions {
  // What it last read there, or wrote without a failure.
  pub readonly confirmed: List<u8>?,
  // The hash and size of each write that has failed since. One may fail after its file is in place.
  failed_writes: Map<[u8; 32], Size> = Map(),
}

// What's been seen of a file. Its size can only rule it out, and its contents decide.
pub type Evidence = size(Int) | contents([u8])

pub fn OwnVersions.new(take confirmed: List<u8>?) -> OwnVersions { OwnVersions { confirmed } }

pub fn OwnVersions.matches(self, evidence: Evidence) -> Bool {
  match evidence {
    :size(size) => size == @confirmed?.size or @failed_writes.any((_, failed) => failed == size)
    :contents(contents) => contents == @confirmed or @failed_writes.has(sha256(contents))
  }
}

pub fn OwnVersions.add_failed_write(edit self, contents: [u8]) {
  @failed_writes[sha256(contents)] = contents.size
}

pub fn OwnVersions.has_failed_write(self) -> Bool { not @failed_writes.is_empty() }
