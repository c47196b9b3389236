import tinyformer { Model, Sampler, Session, Stop }

fn story(prompt: Str, take sampler: Sampler, stop: Stop) -> Text {
  model = Model.from_bytes(story_file())
  var session = Session.new(model, 4), text = "{prompt}"
  session.feed(model.vocabulary.encode(prompt))
  _ = session.generate(edit sampler, stop, piece => text.add(piece.utf8_lossy()))
  text
}

test "the words fit in a part of the state" { expect words.size <= part }

test "far past the window, every three words in a row are from the source" {
  source = " {(lines + lines).join(" ")} "
  told = story(" the", Sampler.with_temperature(1.0, 5), Stop { max_tokens: 60 }).words().list()
  expect told.size == 61
  for at in 2..told.size {
    // Any sentence may follow another.
    if told[at - 1] == "." {
      expect told[at] == "the"
    } else {
      expect source.contains(" {told[at - 2]} {told[at - 1]} {told[at]} ")
    }
  }
}

test "a prompt is continued up to a marker" {
  stop = Stop { max_tokens: 20, text: "the" }
  expect story(" the fox sat", Sampler.greedy(), stop) == " the fox sat by "
}

fn owl_story(model: Model) -> Session {
  var session = Session.new(model, 16)
  session.feed(model.vocabulary.encode(" the little owl"))
  session
}

// Returns a reply's text and how many tokens it has.
fn reply(edit session: Session, edit sampler: Sampler, stop: Stop) -> (Text, Size) {
  var text = ""
  written = session.generate(edit sampler, stop, piece => text.add(piece.utf8_lossy()))
  (text, written.token_count)
}

test "a reply can be taken back and tried again, and the sampler isn't rewound" {
  model = Model.from_bytes(story_file())
  var session = owl_story(model), sampler = Sampler.with_temperature(1.0, 7)
  stop = Stop { max_tokens: 20, text: " ." }
  first = reply(edit session, edit sampler, stop)
  expect first == (" flew to the sea and waited for the moon", 10)

  session.take_back(10)
  expect session.length == 3
  expect reply(edit session, edit sampler, stop) == (" flew to the sea and found his crown", 9)

  session.take_back(9)
  sampler = Sampler.with_temperature(1.0, 7)
  expect reply(edit session, edit sampler, stop) == first
}

test "the token that made up a marker can be taken back" {
  model = Model.from_bytes(story_file())
  var session = owl_story(model), greedy = Sampler.greedy()
  expect reply(edit session, edit greedy, Stop { max_tokens: 20, text: " riv" })
    == (" walked to the", 4)

  session.take_back(1)
  expect session.length == 6
  expect reply(edit session, edit greedy, Stop { max_tokens: 2 }) == (" river and", 2)
}

test "a prompt can be corrected" {
  model = Model.from_bytes(story_file())
  var session = owl_story(model), greedy = Sampler.greedy()
  session.take_back(2)
  session.feed(model.vocabulary.encode(" old fox"))
  expect reply(edit session, edit greedy, Stop { max_tokens: 4 }) == (" sat by the river", 4)
}
