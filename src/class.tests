import system { FakeDisk }

with Fs, Disk, FileInfo, FileControl = FakeDisk.new()

fn entry(learner: Str, command: Str = "./mine") -> Text {
  json.encode(Map.of_pairs([
    ("title", "Add up"),
    ("learner", learner),
    ("command", command),
    ("understudy", "./sum"),
  ]))
}

fn load_entries(entries: [Text]) -> List<Step> {
  Fs.files["night/class.json"] = concat([`{"steps": [`, entries.join(","), "]}"])
  load("night")
}

fn refusal(entries: [Text]) -> Text {
  _ = load_entries(entries) catch e { return "{e}" }
  "accepted"
}

test "each program runs in its author's folder" {
  steps = load_entries([entry("Ana"), entry("João Pedro")])
  expect steps.map(step => step.learner) == ["Ana", "João Pedro"]
  expect steps[1].program.command == "./mine" and steps[1].understudy.command == "./sum"
  expect steps[1].program.folder.display() == "night/learners/João Pedro"
  expect steps[1].understudy.folder.display() == "night/teacher"
}

test "a name can't lead to somebody else's folder" {
  expect refusal([entry(each("", " ", ".", "..", "../teacher", "a\0"))]).contains("folder's name")
  expect refusal([entry("Ana"), entry(each("Ana", "ANA"))]).contains("names have to differ")
}

test "a class needs steps, and a step needs commands" {
  expect refusal([]).contains("at least one step")
  expect refusal([entry("Ana", each("", "a\0"))]).contains("must be a shell command")
  expect refusal([`{"title": "Add up", "learner": "Ana", "command": "./mine"}`])
    .contains("understudy")
}
