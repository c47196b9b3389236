// Runs a small transformer on the CPU, with half-float weights and a sliding key-value cache.
//
// Load a Model, make a Session for each conversation, feed it a prompt, and ask it for tokens.

pub module

import io
import ./engine/controls
import ./engine/count
import ./engine/cuts
import ./engine/header
import ./engine/model
import ./engine/reply
import ./engine/sampler
import ./engine/session
import ./engine/shape
import ./engine/softmax
import ./engine/vocabulary
import ./engine/writer

// Loading
pub type Model = model.Model
pub type BadFile = header.BadFile
pub type Shape = shape.Shape
pub type Count = count.Count
pub type PositiveFloat = shape.PositiveFloat

// Text
pub type Token = vocabulary.Token
pub type Vocabulary = vocabulary.Vocabulary
pub type UnknownByte = vocabulary.UnknownByte

// Generating
pub type Session = session.Session
pub type Problem = session.Problem
pub type Sampler = sampler.Sampler
pub type Temperature = softmax.Temperature
pub type Controls = controls.Controls
pub type RepeatPenalty = controls.RepeatPenalty
pub type Lookback = controls.Lookback
pub type TopK = cuts.TopK
pub type TopP = cuts.TopP
pub type Stop = reply.Stop
pub type Reply = reply.Reply
pub type Ending = reply.Ending

// Making a weights file
pub type Tensor = shape.Tensor
pub type LayerTensor = shape.LayerTensor
pub type BadWeight = writer.BadWeight

// Loads a model from an open weights file, a piece at a time. It fails if the file changes
// meanwhile, or isn't a regular file, as a pipe isn't.
pub fn load(file: io.File) -> Model fails BadFile | io.Error uses files.read { model.load(file) }

// Returns the bytes of a weights file. `pieces` has the bytes of each token, and `weight` is asked
// for each tensor's numbers by row and column. They're rounded to the nearest half float. Give a
// control token no bytes, or a user's text could encode to it.
pub fn encode_model(
  model_shape: Shape,
  pieces: [List<u8>],
  weight: fn(Tensor, Size, Size) -> F32,
) -> List<u8> fails BadWeight {
  require pieces.size == model_shape.vocabulary_size

  writer.encode_model(model_shape, pieces, weight)
}
