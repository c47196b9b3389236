import file_details
import system { FakeDisk, FileKind, FsError, OpenFile, Stat }
import tasks
import ./samples { flat_file, letters, one_layer, row_of, sample_file, sample_weight, small }
import ./writer { encode_model }

with Fs, Disk, FileInfo, FileControl = FakeDisk.new()

fn is_sample(matrix: Matrix, shape: Shape, tensor: Tensor) -> Bool {
  if (matrix.rows, matrix.columns) != shape.size_of(tensor) { return false }
  for row in 0..matrix.rows {
    for column, weight in row_of(matrix, row) {
      if weight != sample_weight(tensor, row, column) { return false }
    }
  }

  true
}

fn with_word(offset: Size, word: u32) -> List<u8> {
  var file = sample_file(small)
  file.store_le32(offset, word)
  file
}

test "a model is read back as it was written" {
  shape = Shape { ..small, vocabulary_size: 70, shares_embedding: each(false, true) }
  model = Model.from_bytes(sample_file(shape))
  expect model.shape == shape and model.layers.size == 2
  expect model.vocabulary.size() == 70 and model.vocabulary.piece(2) == "c"
  expect is_sample(model.embedding, shape, :embedding)
  expect is_sample(model.layers[0].key, shape, :layer(0, :key))
  expect is_sample(model.layers[1].down, shape, :layer(1, :down))
  expect model.final_norm[7] == sample_weight(:final_norm, 0, 7)

  output: Tensor = if shape.shares_embedding { :embedding } else { :output }
  expect is_sample(model.output_matrix(), shape, output)
}

test "the number at offset 36 says whether the embedding is shared, and the vocabulary's kind" {
  (flags, shares_embedding, has_character_vocabulary) =
    each((u32(0), false, false), (1, true, false), (2, false, true), (3, true, true))

  shape = Shape { ..small, shares_embedding, has_character_vocabulary }
  file = sample_file(shape)
  expect file.le32(36) == flags and Model.from_bytes(file).shape == shape
}

test "a model is loaded from a file" {
  io.save("small.tfmr", sample_file(small))
  model = load(io.open("small.tfmr"))
  expect model.shape == small and is_sample(model.output_matrix(), small, :output)
}

test "a pipe is refused as a pipe" {
  file_details.make_pipe("weights", 0o600)
  expect load(io.open("weights")) fails io.Error { path: "weights", reason: :not_file, .. }
}

test "a folder is refused as a folder" {
  io.make_folders("weights")
  expect load(io.open("weights")) fails io.Error { path: "weights", reason: :is_folder, .. }
}

test "whatever isn't a regular file is refused for that, even if it would give a sound model" {
  io.save("small.tfmr", sample_file(small))
  file = io.open("small.tfmr")
  kind = each(FileKind.all.filter(other => other is not :file))
  Disk.stat_file.answer_next(:ok(Stat { ..file.stat(), kind }))

  reason: FsError = if kind is :folder { :is_folder } else { :not_file }
  expect load(file) fails io.Error(error) and error == file.error(reason)
}

test "a model is loaded through a link" {
  io.save("small.tfmr", sample_file(small))
  file_details.make_symlink("small.tfmr", "weights")
  expect load(io.open("weights")).shape == small
}

// Stands for another program, which saves over the file just before one of the reads.
type Rewriter { contents: List<u8>, reads_left: Int }

Rewriter is Disk {
  fn read_at(edit self, f: OpenFile, at: Int, edit into: [u8]) -> Disk.read_at {
    if @reads_left == 0 { Fs.write_file("small.tfmr", @contents) }
    @reads_left -= 1
    Disk.read_at(f, at, edit into)
  }

  forward open, open_like, open_to_change, open_above, save_target, draft, draft_in_turn, draft_like
  forward create_to_replace, publish, copy_range, read_at_yielding, write_at, sync, sync_yielding
  forward resize, reserve, truncate_and_reopen, size, stat_file, lock, is_locked, sync_parent
  forward unlink, keep_open, free_space, close, real_path
}

test "a file that's rewritten while it's being loaded is refused" {
  Fs.files["small.tfmr"] = sample_file(small)
  _ = tasks.sleep(1s)  // The rewrite has to get a later time.
  file = io.open("small.tfmr")
  contents = encode_model(small, letters(small), (_, _, _) => 0.5)
  with Disk = Rewriter { contents, reads_left: each(1, 4, 10, 23) } {
    expect load(file) fails io.Error { reason: :changed, .. }
  }
}

test "a file that's cut short anywhere is refused" {
  file = sample_file(Shape { ..small, width: 4, layers: 1 })
  for size in 0..4 { expect Model.from_bytes(file[..size]) fails :not_a_model }
  for size in 4..file.size { expect Model.from_bytes(file[..size]) fails :truncated }
}

test "a file with more after the model is refused" {
  expect Model.from_bytes(sample_file(small) + [0]) fails :trailing_bytes
}

test "another kind of file, or another version, is refused" {
  expect Model.from_bytes(with_word(0, 0x4655_4747)) fails :not_a_model
  expect Model.from_bytes(with_word(4, 2)) fails :unknown_version(2)
}

test "a header's numbers have to be in range" {
  offset = each(8, 12, 16, 20, 24, 28, 32, 40, 44)
  expect Model.from_bytes(with_word(offset, 0)) fails BadFile.bad_header(offset)
  expect Model.from_bytes(with_word(36, each(4, 7, 0x100, 0xffff_ffff))) fails :bad_header(36)
  expect Model.from_bytes(with_word(40, F32.infinity().bits())) fails :bad_header(40)
  expect Model.from_bytes(with_word(44, F32.nan().bits())) fails :bad_header(44)
}

test "heads have to divide the width into even sizes, and share keys equally" {
  expect Model.from_bytes(with_word(24, 3)) fails :heads_do_not_fit
  expect Model.from_bytes(with_word(24, 8)) fails :heads_do_not_fit
  expect Model.from_bytes(with_word(28, 4)) fails :heads_do_not_fit
}

test "a huge size is refused before memory is set aside for it" {
  // These are the vocabulary's size, the two widths and the first piece's size.
  expect Model.from_bytes(with_word(each(8, 12, 16, 48), 0xffff_fff0)) fails :truncated
  expect Model.from_bytes(with_word(20, 0xffff_ffff)) fails :truncated
}

test "a weight that isn't finite is refused" {
  var file = sample_file(small)
  offset = each(73, 153, file.size - 2)
  file.store_le16(offset, each(0x7c00, 0xfc00, 0x7e00))
  expect Model.from_bytes(file) fails BadFile.not_finite(offset)
}

fn reason_to_refuse(file: [u8]) -> Text? {
  _ = Model.from_bytes(file) catch reason { return "{reason}" }
  none
}

test "a refusal says what's wrong with the file" {
  file = flat_file(letters(one_layer))
  expect reason_to_refuse(file[..file.size - 1]) == "the weights file ends too soon"
  expect reason_to_refuse(file + [0]) == "the weights file goes on past its last tensor"

  var later = copy file, layerless = copy file, infinite = copy file
  later.store_le32(4, 2)
  expect reason_to_refuse(later) == "the weights file has version 2, and not 1"
  layerless.store_le32(20, 0)
  expect reason_to_refuse(layerless) == "the header's number at offset 20 is out of range"
  infinite.store_le16(58, 0x7c00)
  expect reason_to_refuse(infinite) == "the weight at offset 58 is infinite or NaN"
}
