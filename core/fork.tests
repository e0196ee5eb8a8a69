import json
import /tests/helpers/samples { all_logs, summary_of }

test "a fork can be read just if some log has it" {
  var real = Set<Text>()
  for epochs in all_logs(4, 4) {
    for shared in 0..=epochs.size { real.add(json.encode(Fork.at(summary_of(epochs), shared))) }
  }

  var read = Set<Text>()
  for text in all_small_forks() {
    if json.try_decode<Fork>(text) is some(fork) { read.add(json.encode(fork)) }
  }

  expect read.difference(real).keys() == [] and real.difference(read).keys() == []
}

// Every way to fill in a fork's JSON with offsets up to 4 and epochs below 4, sensible or not.
fn all_small_forks() -> List<Text> {
  var runs: List<Text> = ["null"], epochs: List<Text> = ["null"]
  for epoch in 0..4 {
    epochs.push("{epoch}")
    for end in 1..=4 {
      for start in 0..end {
        runs.push("\{\"epoch\":{epoch},\"start\":{start},\"end\":{end}}")
      }
    }
  }

  offsets: List<Text> = ["0", "1", "2", "3", "4"]
  var texts: List<Text> = [`"committed":0`]
  texts = with_field(texts, "shared", offsets)
  texts = with_field(texts, "end", offsets)
  texts = with_field(texts, "last_shared", runs)
  texts = with_field(texts, "next_epoch", epochs)
  texts = with_field(texts, "last_epoch", epochs)
  texts.map(fields => "\{{fields}}")
}

fn with_field(texts: [Text], name: Str, values: [Text]) -> List<Text> {
  texts.flat_map(text => values.map(value => "{text},\"{name}\":{value}"))
}
