// The format of a save. From its first byte to its last, it has:
//
// 1. The mark "changes 2".
// 2. The Signer, which holds the secrets that sign tokens.
// 3. The Journal, with the versions of the user's records. It shows an erased state as a deletion.
// 4. The journal's Erasures, if it has any, which give those states their labels again.
// 5. The SHA-256 of all that, in 32 bytes.
//
// Parts 2 to 4 are written by std's `bytes`. Part 4 is apart because erasures came later, and even
// an empty field for them would change the bytes of an older save, and so end its tokens. A save
// from this package's first release has no mark, no versions and no erasures.
//
// A user's `stet accept` records each saved type under its module's name, and their build stops if
// one moves. That's why this file and journal_bytes.stet are parts, and not one new module.
part of changes

import sha256
import ./journal { Erasures }

const format_mark = "changes 2"
const checksum_size = 32

// The first release didn't write the versions of the user's records, so they're read as current.
type Unversioned<K: Key + Owned + Copy, Labels: Owned + Copy + Same, V: Owned + Copy + Same> =
  distinct Journal<K, Labels, V>

Unversioned<K: Bytes<Anywhere>, Labels: Bytes<Anywhere>, V: Bytes<Anywhere>> is Bytes<Anywhere>

// A save, once it has been read as today's types.
type Save<K: Key + Owned + Copy, Labels: Owned + Copy + Same, V: Owned + Copy + Same> {
  signer: Signer,
  journal: Journal<K, Labels, V>,

  // Whether the journal would be written as the same bytes again. A reader doesn't report that it
  // ran an upgrade, filled in a field or skipped one, but each of those makes this false.
  is_as_written: Bool,
}

// These are Collection's methods so that std's readers and writers are checked at each user's own
// types. As Journal's or Save's, they'd be checked for any type, and `stet add` would refuse them.
fn Collection.encode<K: Bytes<Anywhere>, V: Bytes<Anywhere>, F: Filter of Bytes<Anywhere>>(
  self,
) -> List<u8> {
  var saved = copy format_mark.bytes
  bytes.encode_to(@signer, edit saved)
  Collection<K, V, F>.encode_journal(@journal, edit saved)
  saved.extend(sha256.sha256(saved))
  saved
}

fn Collection.encode_journal<K: Bytes<Anywhere>, V: Bytes<Anywhere>, F: Filter of Bytes<Anywhere>>(
  journal: Journal<K, F.Labels, V>,
  edit out: List<u8>,
) {
  bytes.encode_to(journal, edit out)
  erasures = journal.erasures()
  if not erasures.states.is_empty() { bytes.encode_to(erasures, edit out) }
}

fn Collection.decode<K: Bytes<Anywhere>, V: Bytes<Anywhere>, F: Filter of Bytes<Anywhere>>(
  saved: [u8],
) -> Save<K, F.Labels, V> fails BadSave {
  contents = without_checksum(saved)
  has_mark = contents.starts_with(format_mark)
  var at = if has_mark { format_mark.size } else { 0 }
  signer = bytes.try_decode_at<Signer>(contents, edit at) else fail BadSave {}
  if has_mark {
    Collection<K, V, F>.decode_journal(signer, contents[at..])
  } else {
    Collection<K, V, F>.decode_unversioned(signer, contents[at..])
  }
}

// Fails unless the checksum is right.
fn without_checksum(saved: [u8]) -> [u8] fails BadSave {
  contents = saved.slice(0, saved.size - checksum_size) else fail BadSave {}
  if sha256.sha256(contents)[..] != saved[contents.size..] { fail BadSave {} }

  contents
}

// Reads parts 3 and 4.
fn Collection.decode_journal<K: Bytes<Anywhere>, V: Bytes<Anywhere>, F: Filter of Bytes<Anywhere>>(
  take signer: Signer,
  written: [u8],
) -> Save<K, F.Labels, V> fails BadSave {
  var at = 0
  var decoded = bytes.try_decode_at<Journal<K, F.Labels, V>>(written, edit at) else fail BadSave {}
  if at < written.size {
    erasures = bytes.try_decode<Erasures<F.Labels>>(written[at..]) else fail BadSave {}
    if not decoded.restore_erasures(erasures) { fail BadSave {} }
  }

  var rewritten = List<u8>()
  Collection<K, V, F>.encode_journal(decoded, edit rewritten)
  Save { signer, journal: decoded, is_as_written: rewritten == written }
}

// Reads part 3 of a save from the first release.
fn Collection.decode_unversioned<K: Bytes<Anywhere>, V: Bytes<Anywhere>, F: Filter of Bytes<Anywhere>>(
  take signer: Signer,
  written: [u8],
) -> Save<K, F.Labels, V> fails BadSave {
  decoded = bytes.try_decode<Unversioned<K, F.Labels, V>>(written) else fail BadSave {}
  is_as_written = bytes.encode(decoded) == written
  Save { signer, journal: decoded.value, is_as_written }
}

// `restore`'s claims are written in this term and the next. They don't call the code above, so a
// slip there can't change them too.
spec fn has_right_checksum(saved: [u8]) -> Bool {
  saved.size >= 32 and saved[saved.size - 32..] == sha256.sha256_of(saved[..saved.size - 32])
}

// Just before its checksum, the save has the bytes of this journal, in one of the formats.
spec fn is_journal_of<K: Key + Owned + Copy + Bytes<Anywhere>, Labels: Owned + Copy + Same + Bytes<Anywhere>, V: Owned + Copy + Same + Bytes<Anywhere>>(
  saved: [u8],
  journal: Journal<K, Labels, V>,
) -> Bool {
  written = saved[..saved.size - 32]
  written.ends_with(bytes.encode(journal) + bytes.encode(journal.erasures()))
    or (written.ends_with(bytes.encode(journal)) and journal.erasures().states.is_empty())
    or written.ends_with(bytes.encode(Unversioned<K, Labels, V>(journal)))
}
