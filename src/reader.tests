import ./memory { Block }
import /tests/helpers { declare, hits, new_publisher }
import /tests/offsets {
  cell_count_at, record_size_at, record_start_at, run_at, sequence_at, slot_count_at, state_at,
  value_at, with_word,
}

const web = GroupId { run: 1000, slot: 0, generation: 1 }
const web_record = Record { start: 64, size: 56, cell_count: 1 }

// A block whose one group has counted 7 hits.
fn sample_block() -> List<u8> {
  var stats = new_publisher(120)
  _ = declare(edit stats, "web", 7)
  stats.memory.bytes
}

fn any_view() -> ProofOnly<View> { proof_only(View {}) }

fn header_of(bytes: [u8]) -> Header {
  var view = any_view()
  read_header(bytes.size, at => bytes.load_le64(at), edit view)
}

fn record_of(bytes: [u8]) -> Record? {
  var view = any_view()
  find_record(web, bytes.size, at => bytes.load_le64(at), edit view)
}

fn description_in(bytes: [u8]) -> Description? {
  var view = any_view()
  read_description(web, web_record, at => bytes.load_le64(at), edit view).map(found => found.0)
}

fn hits_in(bytes: [u8]) -> u64? {
  var words = [u64(0)], view = any_view()
  encoded = description.encode("web", [hits])
  is_read = read_values(web, web_record, encoded, edit words, at => bytes.load_le64(at), edit view)
  if is_read { words[0] } else { none }
}

test "a group is found from the bytes alone" {
  bytes = sample_block()
  expect header_of(bytes) == Header { run: 1000, slot_count: 1 }
  expect record_of(bytes) == web_record
  expect description_in(bytes) == Description { name: "web", fields: [hits] }
  expect hits_in(bytes) == 7
}

test "an impossible header is refused" {
  expect header_of([]) fails :not_a_block
  expect header_of(Block(120).bytes) fails :not_a_block
  expect header_of(sample_block()[..119]) fails :truncated
  expect header_of(
    with_word(sample_block(), slot_count_at, each(4, u64.max_value()))
  ) fails :bad_slot_count
}

test "an impossible record isn't followed" {
  (at, word) = each(
    (record_start_at(0), 65),
    (record_start_at(0), 72),
    (record_start_at(0), 1 << 62),
    (record_size_at(0), 0),
    (record_size_at(0), 48),
    (record_size_at(0), 64),
    (cell_count_at(web_record.start), 2),
  )

  expect record_of(with_word(sample_block(), at, u64(word))) is none
}

test "the backup is read while an update is under way" {
  var bytes = with_word(sample_block(), sequence_at(web_record.start), 3)
  bytes.store_le64(value_at(web_record.start, 0), 8)
  expect hits_in(bytes) == 7
}

test "values aren't believed once the generation or the run has moved" {
  expect hits_in(with_word(sample_block(), each(run_at, state_at(0)), 3)) is none
}

test "a record inside the header isn't followed, even if its numbers agree" {
  var bytes = with_word(sample_block(), record_start_at(0), run_at)
  bytes.store_le64(run_at, u64(web_record.size))
  expect record_of(bytes) is none
}
