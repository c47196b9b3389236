import tinyformer { Model, Sampler, Session, Stop }

fn story(prompt: Str, take sampler: Sampler, stop: Stop) -> Text {
  model = Model.from_bytes(story_file())
  var session = Session.new(model, 4), text = "{prompt}"
  session.feed(model.vocabulary.encode(prompt))
  _ = session.generate(edit sampler, stop, piece => text.add(piece.utf8_lossy()))
  text
}

test "the words fit in a part of the state" { expect words.size <= part }

test "far past the window, every three words in a row are from the source" {
  source = " {(lines + lines).join(" ")} "
  told = story(" the", Sampler.with_temperature(1.0, 5), Stop { max_tokens: 60 }).words().list()
  expect told.size == 61
  for at in 2..told.size {
    // Any sentence may follow another.
    if told[at - 1] == "." {
      expect told[at] == "the"
    } else {
      expect source.contains(" {told[at - 2]} {told[at - 1]} {told[at]} ")
    }
  }
}

test "a prompt is continued up to a marker" {
  stop = Stop { max_tokens: 20, text: "the" }
  expect story(" the fox sat", Sampler.greedy(), stop) == " the fox sat by "
}
