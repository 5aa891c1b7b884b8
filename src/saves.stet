// The folder that holds a job's saved work: a record of its progress, and its stages' files.
import bytes { Bytes }
import crc
import file_details
import io
import system { FileTime }
import ./batches { Progress }
import ./counted { Traffic }
import ./methods { Scheme }
import ./remainders { Remainders }
import ./room
import ./sizes { Sizes }

// An operand, by its full path. An inode wouldn't do, since a reboot or a backup can change that.
pub data Stamp { path: Text, size: Size, modified: FileTime }

// The operands are in the order of their paths.
pub data Job { operands: List<Stamp>, sizes: Sizes, product: Text, dropped: Int = 0 }

pub Job is Bytes { skip dropped }

// The draft as it was when it passed the check.
pub data Checked {
  size: Int,
  modified: FileTime,
  inode: Int,
  replaces: Int? = none,  // Which of the job's operands PRODUCT led to, if either.
}

// A rename keeps all three.
pub fn Checked.is_of(self, stat: io.Stat) -> Bool {
  (@size, @modified, @inode) == (stat.size, stat.modified, stat.inode)
}

pub data Record {
  job: Job,
  draft: u32,  // The number in the draft's name.
  scheme: Scheme,
  parts: List<Int>,  // The sizes of a grid's files.
  progress: Progress = Progress {},
  moved: Int = 0,  // What all the runs had moved before this record was written.
  checked: Checked? = none,
  of_dropped: Remainders? = none,  // Those of the bytes to drop, once they've been read.
}

pub Record is Bytes {
  is_saved = true
  skip of_dropped
}

// The two skipped fields follow the record, and only if the job drops something. So no other job
// moves a byte more for them.
data Appendix { dropped: Int, of_dropped: Remainders? } where dropped > 0

Appendix is Bytes { is_saved = true }

pub fn Record.encode(self) -> List<u8> {
  var encoded = bytes.encode(self)
  if @job.dropped > 0 {
    bytes.encode_to(Appendix { dropped: @job.dropped, of_dropped: @of_dropped }, edit encoded)
  }

  encoded
}

fn Record.decode(encoded: [u8]) -> Record? {
  var at = 0
  var record = try bytes.try_decode_at<Record>(encoded, edit at)
  if at < encoded.size {
    appendix = try bytes.try_decode<Appendix>(encoded[at..])
    (record.job.dropped, record.of_dropped) = (appendix.dropped, appendix.of_dropped)
  }

  record
}

pub data InUse {}
pub data Damaged {}

const prefix = "bigmul-saved."
const record_name = "bigmul-saved.progress"
const next_record_name = "bigmul-saved.next"

// One of a stage's files.
pub data Part { stage: Int, number: Int, size: Int }

fn name_of(stage: Int, number: Int) -> Text { "{prefix}{stage}-{number}" }

fn Part.name(self) -> Text { name_of(@stage, @number) }

fn is_part(name: Str) -> Bool {
  (stage, some(number)) = name.trim_prefix(prefix).cut('-') else return false
  (some(first), some(second)) = (stage.parse_digits(10), number.parse_digits(10)) else return false
  name == name_of(first, second)
}

// An empty file that a job makes before its draft. `is_new` until the job has a record.
data Tag { number: Int, is_new: Bool }

fn Tag.name(self) -> Text { "{prefix}{if @is_new { "new" } else { "tag" }}-{@number}" }

fn tag_named(name: Str) -> Tag? {
  (word, digits) = name.trim_prefix(prefix).cut('-')
  tag = Tag { number: try (try digits).parse_digits(10), is_new: word == "new" }
  if tag.name() == name { tag } else { none }
}

fn is_tag(name: Str) -> Bool { tag_named(name) is not none }

pub fn is_ours(name: Str) -> Bool {
  name == record_name or name == next_record_name or is_part(name) or is_tag(name)
}

// No other run can use the folder while this one has it.
pub type Store {
  pub readonly folder: io.Folder,
  lock: io.Lock,
  place: Text,  // The folder's full path and its inode.
  pub readonly moved: Traffic,
  pub readonly record_size: Int,  // That of the latest record, without what follows it.
  known_draft: u32? = none,  // From the record that was loaded, or the tag that was added.
  pub readonly has_new_tag: Bool = false,  // This run has begun a job, and has saved nothing yet.
}

pub fn Store.open(path: Path) -> Store {
  claim if succeeds { not result.has_new_tag }

  folder = io.Folder.open_to_edit(path)
  lock = folder.lock(0s) catch io.Error { reason: :busy, .. } { fail InUse {} }
  place = "{io.real_path(path)} {file_details.metadata_of(folder).inode}"
  Store { folder, lock, place, moved: Traffic {}, record_size: 0 }
}

// The record's file has its size, its checksum, the record, and then what was kept from memory.
const header_size = 6

// `size` is that of the record's file.
pub data Loaded { record: Record, size: Int }

// Returns none if nothing is saved.
pub fn Store.load(edit self) -> Loaded? {
  claim never uses files except [files.read]

  stat = @folder.stat(record_name) else {
    if @folder.list_names().any(name => is_part(name)) { fail Damaged {} }
    return none
  }

  if stat.kind is not :file or stat.size < header_size { fail Damaged {} }
  file = @folder.open(record_name)
  var header = [u8(0); header_size]
  @moved.read_from(file, 0, edit header)
  (some(size), some(checksum)) = (header.le16(0), header.le32(2)) else panic("it has six bytes")
  if stat.size - header_size < size { fail Damaged {} }

  var encoded = List.filled(size, u8(0))
  @moved.read_from(file, header_size, edit encoded)
  if crc.crc32c(0, encoded) != checksum { fail Damaged {} }
  @record_size = header_size + encoded.size
  record = Record.decode(encoded) else fail Damaged {}
  @known_draft = record.draft
  Loaded { record, size: stat.size }
}

// It's false if the system can't tell.
pub fn Store.is_known_to_have_record(self) -> Bool {
  @folder.exists(record_name) catch _ { false }
}

// What follows the record in its file, as that's read or written from its start.
pub type Kept { file: io.File, at: Int, moved: Traffic }

pub fn Kept.read(edit self, edit into: [u8]) {
  @moved.read_from(@file, @at, edit into)
  @at += into.size
}

pub fn Kept.write(edit self, part: [u8]) {
  @moved.write_to(@file, @at, part)
  @at += part.size
}

// `f` has to read this many bytes.
pub fn Store.load_kept(edit self, size: Int, f: fn(edit Kept) fails io.Error) {
  var kept = Kept { file: @folder.open(record_name), at: @record_size, moved: Traffic {} }
  if kept.file.size() != @record_size + size { fail Damaged {} }
  if size > 0 { f(edit kept) }
  @moved = @moved.plus(kept.moved)
}

// Replaces the record, all at once. The caller has synced the files that the new one stands for.
pub fn Store.save(edit self, record: Record, add_kept: fn(edit Kept) fails io.Error) {
  encoded = record.encode()
  head = concat([u16(encoded.size).le_bytes(), crc.crc32c(0, encoded).le_bytes(), encoded])
  var kept = Kept { file: @create_file(next_record_name), at: 0, moved: Traffic {} }
  kept.write(head)
  add_kept(edit kept)
  kept.file.sync()
  (@moved, @record_size) = (@moved.plus(kept.moved), head.size)
  (take kept.file).close()
  @folder.rename(next_record_name, record_name)
}

// Like an unnamed scratch file, it's private.
fn Store.create_file(self, name: Str) -> io.File {
  @folder.remove(name, durable: false)
  @folder.create_new(name, replacing: none, mode: 0o600)
}

// Each has its full size from the start, so one that has been cut short is noticed.
pub fn Store.create(self, parts: [Part]) {
  if parts.is_empty() { return }
  for part in parts { make_room(@create_file(part.name()), part.size) }
  @folder.sync()
}

pub fn make_room(file: io.File, size: Int) {
  room.reserve(file, size)
  file.resize(size)
}

pub fn Store.open_parts(self, parts: [Part]) -> List<io.File> {
  parts.map(part => @folder.open_to_write(part.name(), create: false))
}

pub fn Store.fail_if_missing(self, parts: [Part]) {
  for part in parts {
    stat = @folder.stat(part.name()) else fail Damaged {}
    if stat.kind is not :file or stat.size != part.size { fail Damaged {} }
  }
}

// Whether the file has another name, as from a backup, so that removing it would free nothing.
fn Store.is_linked(self, name: Str) -> Bool {
  file_details.metadata_in(@folder, name) is some(details) and details.links > 1
}

pub fn Store.linked_among(self, parts: [Part]) -> List<Part> {
  parts.filter(part => @is_linked(part.name()))
}

// The room that these files have been given, and that the next save will get back from the record.
pub fn Store.held_with(self, parts: [Part]) -> Int {
  var held = 0, names = parts.map(part => part.name())
  if not @is_linked(record_name) { names.push(record_name) }
  for name in names {
    if @folder.exists(name) { held += room.held_by(@folder.open(name)) }
  }

  held
}

// Removes all of this program's files but the record, the tag and these.
pub fn Store.keep_only(self, parts: [Part]) {
  wanted = parts.map(part => part.name())
  @remove_unless(name => is_tag(name) or wanted.has(name))
}

// The record goes last, since a stage's file without it would be taken for damage.
pub fn Store.clear(self) {
  @remove_unless(_ => false)
  @folder.remove(record_name)
}

// The record always stays.
fn Store.remove_unless(self, is_wanted: fn(Str) -> Bool) {
  claim before io.Folder.remove(_, name, _) { is_ours(name) }

  // A run that was killed may have left a record whose name isn't durable yet.
  @folder.sync()
  for name in @folder.list_names() {
    if is_ours(name) and name != record_name and not is_wanted(name) {
      @folder.remove(name, durable: false)
    }
  }

  // Some disks don't count the room as free until then.
  @folder.sync()
}

// Tags a new job, and returns a number for its draft's name. It's drawn afresh for each job, since
// an earlier one that was moved out of this folder still has its own.
pub fn Store.add_tag(edit self, is_taken: fn(u32) -> Bool fails io.Error) -> u32 {
  var tag = Tag { number: Random.below(1 << 32), is_new: true }
  while is_taken(@draft_number(tag)) { tag.number += 1 }
  _ = @create_file(tag.name())
  @folder.sync()
  number = @draft_number(tag)
  (@known_draft, @has_new_tag) = (number, true)
  number
}

fn Store.tag(self) -> Tag? {
  [tag] = @folder.list_names().filter_map(name => tag_named(name)) else return none
  tag
}

// Notes that the job has saved a record.
pub fn Store.confirm_tag(edit self) {
  if @tag() is some(tag) {
    @folder.rename(tag.name(), Tag { ..tag, is_new: false }.name())
  }

  @has_new_tag = false
}

// The number of the draft of this folder's job. If no record could be read, the tag leads to it.
// But one that was saved and is gone may have been moved, and the draft is then left to it.
pub fn Store.draft(self) -> u32? {
  if @known_draft is some(number) { return number }
  tag = try @tag()
  if tag.is_new or @folder.exists(record_name) { @draft_number(tag) } else { none }
}

// A tag that has been copied to another folder doesn't lead to the draft from there. With its top
// bit set, every number takes as many bytes to save, so a report's counts don't vary by chance.
fn Store.draft_number(self, tag: Tag) -> u32 { crc.crc32c(0, "{@place} {tag.number}") | (1 << 31) }
