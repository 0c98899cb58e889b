// The bag is the folder that the courier carries. It has a pocket for each sender and recipient:
//
//     to-office/from-chaska/000012-ID.parcel   a sealed Label, and then the file's bytes
//     to-office/from-chaska/receipt            a sealed Letter, and then a sealed stamp
//
// Nothing in it is the only copy of anything, and nothing is believed until its checksums hold.
import bytes { Bytes }
import file_trees
import io
import ./contents
import ./ledger { Parcel, Receipt }
import ./names { StationName }
import ./room
import ./seal
import ./timeless
import ./versions { Id }

pub data Pocket { from: StationName, to: StationName }

pub fn Pocket.folder(self) -> Text { "to-{@to}/from-{@from}" }

pub fn Pocket.parcel_file(self, parcel: Parcel) -> Text {
  "{@folder()}/{parcel.number.zero_pad(6)}-{parcel.version.id.hex()}.parcel"
}

// Whether `path` has the form of a name in this pocket's folder.
pub spec fn Pocket.holds(self, path: Str) -> Bool { path.starts_with("{@folder()}/") }

pub fn Pocket.receipt_file(self) -> Text { "{@folder()}/receipt" }

data Letter { pocket: Pocket, receipt: Receipt }
Letter is Bytes { is_saved = true }

data Label { pocket: Pocket, parcel: Parcel }
Label is Bytes { is_saved = true }

fn sealed_label(pocket: Pocket, parcel: Parcel) -> List<u8> {
  seal.wrap(bytes.encode(Label { pocket, parcel }))
}

pub fn packed_size(pocket: Pocket, parcel: Parcel) -> Size {
  sealed_label(pocket, parcel).size + parcel.version.contents.size
}

// Each visit draws a stamp, so no two leave the same receipt. It's outside the Letter so that a
// program from before stamps can still read that.
pub fn sealed_receipt(pocket: Pocket, receipt: Receipt, stamp: Id) -> List<u8> {
  seal.wrap(bytes.encode(Letter { pocket, receipt })) + seal.wrap(bytes.encode(stamp))
}

// A parcel whose label is sound. The bytes of `file` from `at` on haven't been checked yet.
pub type OpenParcel { pub parcel: Parcel, pub file: io.File, pub at: Size }

// An open bag. No other run can use it until this is dropped.
pub type Bag { folder: io.Folder, lock: io.Lock }

pub fn open(path: Path, wait: Duration) -> Bag {
  folder = io.Folder.open_to_edit(path)
  lock = folder.lock(wait)
  Bag { folder, lock }
}

pub fn Bag.has_pocket(self, pocket: Pocket) -> Bool { @folder.exists(pocket.folder()) }

// Returns the paths of the parcels in a pocket. Their names aren't believed beyond that.
pub fn Bag.parcel_files(self, pocket: Pocket) -> List<Text> {
  claim if succeeds {
    every path in result { pocket.holds(path) }
  }

  listed = @folder.list_names(pocket.folder()) catch io.Error { reason: :missing, .. } { [] }
  listed
    .filter(name => name.ends_with(".parcel") and not names.is_hidden(name))
    .map(name => "{pocket.folder()}/{name}")
}

// Makes the removals between two stations durable, so that the disk can be pulled out.
pub fn Bag.flush(self, one: StationName, other: StationName) {
  @folder.sync(Pocket { from: one, to: other }.folder())
  @folder.sync(Pocket { from: other, to: one }.folder())
}

// This isn't durable until `flush`. A parcel that comes back is just an old copy.
pub fn Bag.remove(self, path: Str) { @folder.remove_tree(path, durable: false) }

// Removes what isn't needed. If that fails, it only takes up room, so the visit can go on.
pub fn Bag.discard(self, path: Str, edit problems: List<Text>) {
  @remove(path) catch e { problems.push("Couldn't clear away {e.unquoted()}.") }
}

// Opens a file and reads the sealed bytes that it begins with, or returns none if it has none.
fn Bag.open_sealed(self, path: Str) -> (io.File, List<u8>)? {
  file = @folder.open(path) catch io.Error { reason: :is_folder | :link | :not_file, .. } {
    return none
  }

  sealed = try read_sealed(file, 0)
  (file, sealed)
}

fn read_sealed(file: io.File, at: Size) -> List<u8>? {
  size = try seal.whole_size(try file.read_exact(at, seal.prefix_size))
  if size > file.size() - at { return none }
  file.read_exact(at, size)
}

// Returns none if the label is damaged, or belongs in another pocket.
pub fn Bag.open_parcel(self, pocket: Pocket, path: Str) -> OpenParcel? {
  claim if succeeds and result is some(opened) {
    any seal.unwrap(_) returned some(body) {
      bytes.try_decode<Label>(body) == Label { pocket, parcel: opened.parcel }
    }
  }

  (file, sealed) = try @open_sealed(path)
  label = try bytes.try_decode<Label>(try seal.unwrap(sealed))
  if label.pocket != pocket { return none }
  OpenParcel { parcel: label.parcel, file, at: sealed.size }
}

// Reads the whole parcel to be sure. One that can't be read isn't intact.
pub fn Bag.has_intact(self, pocket: Pocket, parcel: Parcel) -> Bool {
  {
    found = @open_parcel(pocket, pocket.parcel_file(parcel)) else return false
    found.parcel == parcel and contents.fingerprint(found.file, found.at) == parcel.version.contents
  } catch io.Error(_) {
    false
  }
}

pub fn Bag.make_pocket(self, pocket: Pocket) { @folder.make_folders(pocket.folder()) }

// Whether this name in a pocket is one that a visit leaves there if it's cut off. A save goes by
// way of a hidden file, whose name begins with that of the file to be.
fn is_piece(name: Str) -> Bool {
  // The names of parcels and receipts aren't hidden.
  claim if result { name.starts_with(".") }

  is_of_parcel =
    name.starts_with(".") and name.get(1) is some('0'..='9') and name.contains(".parcel.")
  name == trial_name
    or (file_trees.is_unfinished(name) and (is_of_parcel or name.starts_with(".receipt.")))
}

// Frees the room that cut-off visits have taken, whoever's they were, since the station that left a
// piece may never be reached again. No piece is still being written while the bag is locked.
pub fn Bag.clear_pieces(self, edit problems: List<Text>) {
  claim never uses files except [files.read, Bag.clear_pocket]

  // A folder that can't be listed is reported by the stations whose mail goes there.
  for name in @folder.list_names() catch _ { [] } {
    to = StationName.of(name.strip_prefix("to-") else continue) else continue
    for from in @senders_to(to) catch _ { [] } { @clear_pocket(Pocket { from, to }, edit problems) }
  }
}

fn Bag.clear_pocket(self, pocket: Pocket, edit problems: List<Text>) {
  claim never uses files except [files.read, io.Folder.remove]
  claim before io.Folder.remove(_, removed, _) {
    removed.starts_with("{pocket.folder()}/.")
      and last timeless.kind_at(_, removed) returned some(:file)
  }

  listed = @folder.list_names(pocket.folder()) catch _ { [] }
  for name in listed {
    if not is_piece(name) { continue }
    path = "{pocket.folder()}/{name}"
    {
      if timeless.kind_at(@folder, path) == :file { @folder.remove(path) }
    } catch e {
      problems.push("Couldn't clear away {e.unquoted()}.")
    }
  }
}

// Packs a parcel whose bytes are in `source`.
pub fn Bag.put(self, pocket: Pocket, parcel: Parcel, source: io.File) {
  header = sealed_label(pocket, parcel)
  contents.save_checked(
    source,
    parcel.version.contents,
    @folder,
    pocket.parcel_file(parcel),
    header: header,
  )
}

// An empty file that's stretched to a parcel's size for a moment.
const trial_name = ".trial"

// Whether the disk refuses a file of this size, however much room it has.
pub fn Bag.is_too_large(self, pocket: Pocket, size: Size) -> Bool {
  path = "{pocket.folder()}/{trial_name}"
  is_refused = {
    @folder.open_to_write(path, durable: false).resize(size)
    false
  } catch e {
    e.reason is :too_large
  }

  @remove(path) catch _ {}  // The next visit clears it away, or says that it can't.
  is_refused
}

// The old receipt goes first, since a full disk has no room for both.
pub fn Bag.put_receipt(self, pocket: Pocket, sealed: [u8]) {
  @remove(pocket.receipt_file())
  @folder.save(pocket.receipt_file(), sealed)
}

pub fn Bag.free_space(self) -> Size { room.free_on(@folder) }

// The room that removing a file would free. One that can't even be looked at would free none.
pub fn Bag.room_taken_by(self, path: Str) -> Size {
  timeless.room_taken_by(@folder, path) catch _ { 0 }
}

pub type ReceiptState = absent | damaged | sound(Receipt, stamp: Id?)

pub fn Bag.read_receipt(self, pocket: Pocket) -> ReceiptState {
  // A receipt is only believed if its seal holds, and it was written for the pocket that it's in.
  claim if succeeds and result is :sound(receipt, _) {
    any seal.unwrap(_) returned some(body) {
      bytes.try_decode<Letter>(body) == Letter { pocket, receipt }
    }
  }

  if not @folder.exists(pocket.receipt_file()) { return :absent }
  (file, sealed) = @open_sealed(pocket.receipt_file()) else return :damaged
  body = seal.unwrap(sealed) else return :damaged
  letter = bytes.try_decode<Letter>(body) else return :damaged
  if letter.pocket != pocket { return :damaged }
  if file.size() == sealed.size { return :sound(letter.receipt, none) }
  sealed_stamp = read_sealed(file, sealed.size) else return :damaged
  stamp = bytes.try_decode<Id>(seal.unwrap(sealed_stamp) else return :damaged) else return :damaged
  :sound(letter.receipt, stamp)
}

// Returns the stations that have a pocket for `recipient`.
pub fn Bag.senders_to(self, recipient: StationName) -> List<StationName> {
  listed = @folder.list_names("to-{recipient}") catch io.Error { reason: :missing, .. } { [] }
  listed.filter_map(name => StationName.of(try name.strip_prefix("from-")))
}
