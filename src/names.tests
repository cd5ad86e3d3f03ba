// Rooms and classes whose names are the same, apart from their case and spacing.
import json
import random
import sql
import tasks
import server/scenarios { Reply }
import ./scene { add_class, add_room, add_teacher, column, scheduler, with_server }

with scenarios

table Kind | path: Str  | number: Str {
  room     | "/rooms"   | "capacity"
  class    | "/classes" | "students"
}

fn try_add(kind: Kind, name: Str) -> Reply {
  scheduler().post(kind.path, json.object().put("name", name).put(kind.number, 30).finish())
}

fn listed(kind: Kind) -> List<Text> { column(scheduler().get(kind.path), "items", "name") }

fn expect_taken(kind: Kind, name: Str, by_id: Int, by_name: Str) {
  reply = try_add(kind, name)
  expect reply.status() == 409 and reply.text_at("code") == "name_taken"
  expect reply.text_at("error") == "That name is taken by {kind.name} {by_id}, \"{by_name}\"."
}

test "a room or a class can't be added again with other capitals or spacing" {
  with_server(() => {
    _ = (add_teacher("Ann", 60), add_class("7A", 25), add_room("Hall", 30))
    for name in ["hall", "Hall ", " HALL", "Hall\u{a0}"] { expect_taken(:room, name, 1, "Hall") }
    expect_taken(:class, "7a", 1, "7A")

    expect try_add(:class, "Hall").status() == 201
    expect scheduler().post("/teachers", `{"name":"Ann","daily_minutes":60}`).status() == 201
  })
}

test "any other difference makes another name, and a name is shown as it was typed" {
  with_server(() => {
    names: List<Text> = ["Hall", "Hall 2", "Hall2", "École", "Ecole", " Gym "]
    for name in names { expect try_add(:room, name).status() == 201 }
    expect_taken(:room, "hall  2", 2, "Hall 2")
    expect_taken(:room, "éCOLE", 4, "École")
    expect listed(:room) == names
  })
}

test "of two spellings that are sent together, one is added" {
  with_server(() => {
    (kind, names) = (each(Kind.all), ["Lab", "LAB"])
    statuses = simulate(only: [], () => tasks.map_index(2, at => try_add(kind, names[at]).status()))
    expect statuses.sorted() == [201, 409]
    expect listed(kind) == [names[if statuses[0] == 201 { 0 } else { 1 }]]
  })
}

test "twins in an old database both still work, and a refusal names the first" {
  inserts: List<Sql> = [
    "insert into room (name, capacity) values ('Hall', 30), ('hall', 30)",
    "insert into class (name, students) values ('Hall', 25), ('hall', 25)",
  ]
  scene.with_upgrade_from(:before_calendar, inserts, () => {
    kind = each(Kind.all)
    expect listed(kind) == ["Hall", "hall"]

    // The first is changed last, which puts its row after the other's on the disk.
    for id in [2, 1] {
      change = json.object().put(kind.number, 28).finish()
      expect scheduler().patch("{kind.path}/{id}", change).int_at(kind.number) == 28
    }

    for name in ["HALL", "hall"] { expect_taken(kind, name, 1, "Hall") }
    for n in [1, 2] {
      _ = add_teacher("Ann")
      expect scene.try_publish(n, "02T09:00").status() == 201
    }
  })
}

// ## Names that are typed at random

// Each word is given in lower and upper case. They're all different, however alike they look.
const words: List<(Text, Text)> = [
  ("hall", "HALL"),
  ("hall\u{200b}", "HALL\u{200b}"),
  ("hallhall", "HALLHALL"),
  ("école", "ÉCOLE"),
  ("ecole", "ECOLE"),
  ("e\u{301}cole", "E\u{301}COLE"),
  ("straße", "STRAẞE"),
  ("strasse", "STRASSE"),
  ("οδός", "ΟΔΌΣ"),
  ("зал", "ЗАЛ"),
]

const spaces: List<Text> = [" ", "\t", "\n", "\u{a0}", "\u{202f}", "\u{3000}"]

fn white_space(edit rng: random.Rng, at_least: Int) -> Text {
  var run = ""
  for _ in 0..at_least + rng.below(2) { run.add(spaces[rng.below(spaces.size)]) }
  run
}

// These words, with each letter in either case, and any white space around them.
fn typed(edit rng: random.Rng, word_indexes: [Int]) -> Text {
  var name = ""
  for at, index in word_indexes {
    name.add(white_space(edit rng, if at == 0 { 0 } else { 1 }))
    (lower, upper) = (words[index].0.char_list(), words[index].1.char_list())
    for n in 0..lower.size {
      name.push_char(if rng.below(2) == 0 { lower[n] } else { upper[n] })
    }
  }

  name + white_space(edit rng, 0)
}

data Added { kind: Kind, word_indexes: List<Int>, id: Int, name: Text }

test "however a name is typed, it's refused exactly if its words are taken" (seed: u64) {
  set_time_limit(120s)
  with_server(() => {
    var rng = random.new(seed), added = List<Added>()

    // A run keeps to three neighboring words, so that its names often meet.
    first_word = rng.below(words.size - 2)
    for _ in 0..30 {
      kind = Kind.all[rng.below(Kind.all.size)]
      var word_indexes = List<Int>()
      for _ in 0..1 + rng.below(2) { word_indexes.push(first_word + rng.below(3)) }
      name = typed(edit rng, word_indexes)
      twin = added.first_where(other => other.kind == kind and other.word_indexes == word_indexes)
      if twin is some(holder) {
        expect_taken(kind, name, holder.id, holder.name)
      } else {
        added.push(Added { kind, word_indexes, id: try_add(kind, name).int_at("id"), name })
      }
    }

    for kind in Kind.all {
      expect listed(kind) == added.filter(one => one.kind == kind).map(one => one.name)
    }
  })
}
