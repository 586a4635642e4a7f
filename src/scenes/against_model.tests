// Compares the replies to two owners' generated requests with a model of each owner alone.
import server/scenarios { wait }
import ./client { four_bytes, get, put, send }
import ./drawn { Half, OneToThree }
import ./operator { lose_power_and_restart, with_server }

with scenarios

type Owner = ann | bob

// What a step is made of. Each of its matrices is `four_bytes`.
type Form = single | set_of_b | set_of_a_and_b

fn Form.names(self) -> List<Text> {
  match self {
    :single => ["m"]
    :set_of_b => ["m/b"]
    :set_of_a_and_b => ["m/a", "m/b"]
  }
}

// Each is about the name "m". `save` begins a step and sends all of it, and `fill` begins it and
// sends just its first matrix or its last. `put` is for the first matrix of its form. A drawn
// version is seldom the unfinished one, so `abandon_draft` names whichever that is.
type Action =
  | begin(Owner, attempt: OneToThree, step: OneToThree, Form)
  | put(Owner, attempt: OneToThree, step: OneToThree, Form, Half, is_altered: Bool)
  | fill(Owner, attempt: OneToThree, step: OneToThree, Form, is_first: Bool)
  | save(Owner, attempt: OneToThree, step: OneToThree, Form)
  | abandon(Owner, attempt: OneToThree, step: OneToThree)
  | abandon_draft(Owner)
  | drop(Owner)
  | lose_power
  | let_it_sweep

type Actions = List<Action> where it.size <= 10

data ModelStep { attempt: Int, step: Int, form: Form, halves: Map<(Text, Int), Text> = Map() }

fn ModelStep.version(self) -> Text { "{@attempt} {@step}" }

// One owner's name, as README.md describes it. It knows nothing of the other owner.
data ModelName {
  owner: Owner,
  sealed: ModelStep? = none,
  draft: ModelStep? = none,
  given_up: Set<Text> = Set(),
}

fn ModelName.begin(edit self, next: ModelStep) -> Text {
  for known in [@sealed, @draft] {
    if known?.version() == next.version() {
      return if known?.form == next.form { "OK" } else { "ERR mismatch" }
    }
  }

  if @given_up.has(next.version()) { return "ERR stale" }

  ModelStep { attempt, step, .. } = next
  if @sealed is some(sealed) and (step <= sealed.step or attempt < sealed.attempt) {
    return "ERR stale"
  }

  if @draft is some(draft) and attempt <= draft.attempt {
    return if attempt == draft.attempt and step > draft.step { "ERR busy" } else { "ERR stale" }
  }

  @draft = next
  "OK"
}

fn ModelName.put(edit self, version: Text, matrix: Text, half: Int, letters: Text) -> Text {
  if @sealed is some(sealed) and sealed.version() == version {
    saved = sealed.halves.get((matrix, half)) else return "ERR unknown"
    return if saved == letters { "OK" } else { "ERR conflict" }
  }

  var draft = copy @draft else return "ERR unknown"
  if draft.version() != version or not draft.form.names().has(matrix) { return "ERR unknown" }
  if draft.halves.get((matrix, half)) is some(saved) and saved != letters { return "ERR conflict" }
  draft.halves[(matrix, half)] = letters
  if draft.halves.size < 2 * draft.form.names().size {
    @draft = draft
  } else {
    @sealed = draft
    @draft = none
  }

  "OK"
}

fn ModelName.abandon(edit self, version: Text) -> Text {
  if @draft?.version() == version {
    @draft = none
    @given_up.add(version)
    return "OK"
  }

  if @sealed?.version() == version { "ERR sealed" } else { "ERR unknown" }
}

// Puts each matrix's label, if it has one, before these words.
fn for_each_matrix(form: Form, words: Str) -> Text {
  if form is :single { return words }
  form.names().map(name => "{name.trim_prefix("m/")} {words}").join(" ")
}

fn begin_in_both(edit name: ModelName, next: ModelStep) {
  command = if next.form is :single { "BEGIN" } else { "BEGINSET" }
  line = "{command} m {next.version()} {for_each_matrix(next.form, four_bytes)}"
  reply = send(line, name.owner.name)
  expect reply == name.begin(next)
}

// The letters differ by owner, attempt, step, matrix and half, so a mixture would show.
fn put_in_both(edit name: ModelName, to: ModelStep, matrix: Text, half: Int, is_altered: Bool) {
  first = 'a' + u8(Int(name.owner) * 8 + Int(matrix == "m/b") * 4 + half * 2 + Int(is_altered))
  letters = "{Char(first)}{Char('A' + u8(to.attempt * 3 + to.step))}"
  reply = put("{matrix} {to.version()} 0,{half} 0", letters, name.owner.name)
  expect reply == name.put(to.version(), matrix, half, letters)
}

fn fill_in_both(edit name: ModelName, to: ModelStep, matrix: Text) {
  for half in 0..2 { put_in_both(edit name, to, matrix, half, false) }
}

fn abandon_in_both(edit name: ModelName, version: Text) {
  reply = send("ABANDON m {version}", name.owner.name)
  expect reply == name.abandon(version)
}

fn expect_sealed(sealed: ModelStep, owner: Str) {
  version = sealed.version()
  expect send("LATEST m", owner) == "OK {version} {for_each_matrix(sealed.form, "2x2 1 general")}"
  expect send("STATUS m {version}", owner) == "OK sealed"
  for matrix in ["m", "m/a", "m/b"] {
    halves = [0, 1].filter_map(half => copy sealed.halves.get((matrix, half)))
    expect get("{matrix} {version} 1x1 1x1 0,0 0", owner)
      == if halves.is_empty() { "ERR unknown" } else { halves.join("") }
  }
}

fn expect_unfinished(draft: ModelStep, owner: Str) {
  version = draft.version()
  expect send("STATUS m {version}", owner)
    == "OK saving {2 * draft.halves.size} {4 * draft.form.names().size}"
  for matrix in draft.form.names() {
    is_saved = [0, 1].map(half => draft.halves.has((matrix, half)))
    expect send("STATUS {matrix} {version}", owner) == "OK saving {2 * is_saved.count(it => it)} 4"
    expect get("{matrix} {version} 1x1 1x1 0,0 0", owner) == "ERR unsealed"
    for half in 0..2 {
      expect send("MISSING {matrix} {version} 0,{half} 0", owner)
        == if is_saved[half] { "OK" } else { "OK 0" }
    }
  }
}

fn expect_same(name: ModelName) {
  match name.sealed {
    some(sealed) => expect_sealed(sealed, name.owner.name)
    none => { expect send("LATEST m", name.owner.name) == "ERR unknown" }
  }

  if name.draft is some(draft) { expect_unfinished(draft, name.owner.name) }
  for version in name.given_up {
    expect send("STATUS m {version}", name.owner.name) == "ERR unknown"
  }
}

// `form_of` chooses the form that's really used for each one that an action has.
fn compare_with_model(actions: [Action], form_of: pure fn(Form) -> Form) {
  with_server(() => {
    var names = Owner.all.map(owner => ModelName { owner })
    for action in actions {
      match action {
        :begin(owner, attempt, step, form) =>
          begin_in_both(edit names[Int(owner)], ModelStep { attempt, step, form: form_of(form) })
        :put(owner, attempt, step, form, half, is_altered) => {
          to = ModelStep { attempt, step, form: form_of(form) }
          put_in_both(edit names[Int(owner)], to, to.form.names()[0], half, is_altered)
        }
        :fill(owner, attempt, step, form, is_first) => {
          to = ModelStep { attempt, step, form: form_of(form) }
          matrices = to.form.names()
          begin_in_both(edit names[Int(owner)], to)
          fill_in_both(
            edit names[Int(owner)],
            to,
            matrices[if is_first { 0 } else { matrices.size - 1 }],
          )
        }
        :save(owner, attempt, step, form) => {
          to = ModelStep { attempt, step, form: form_of(form) }
          begin_in_both(edit names[Int(owner)], to)
          for matrix in to.form.names() { fill_in_both(edit names[Int(owner)], to, matrix) }
        }
        :abandon(owner, attempt, step) =>
          abandon_in_both(edit names[Int(owner)], "{attempt} {step}")
        :abandon_draft(owner) => if names[Int(owner)].draft?.version() is some(version) {
          abandon_in_both(edit names[Int(owner)], version)
        }
        :drop(owner) => {
          expect send("DROP m", owner.name) == "OK"
          names[Int(owner)] = ModelName { owner }
        }
        :lose_power => lose_power_and_restart()
        :let_it_sweep => wait(3s)
      }

      for name in names { expect_same(name) }
    }
  })
}

test "two owners who save single matrices under one name each get what they would get alone" (
  actions: Actions,
) {
  set_time_limit(120s)
  compare_with_model(actions, _ => :single)
}

test "two owners who save sets and single matrices under one name each get what they would alone" (
  actions: Actions,
) {
  set_time_limit(120s)
  compare_with_model(actions, form => form)
}
