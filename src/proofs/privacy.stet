// Proves that no reply to one owner depends on another owner's checkpoints. Nothing calls this.
//
// Two states *look the same* to an owner if their own checkpoints are the same in both. Ids may
// differ, since all owners draw on one counter. Nobody else's change alters how a state looks, and
// states that look the same give the same replies.
part of commands

spec fn look_the_same(owner: Text, a: State, b: State) -> Bool {
  every name: Name {
    is_same_series(a, a.series_of((owner, name)), b, b.series_of((owner, name)))
  }
}

spec fn is_same_series(a: State, in_a: Series, b: State, in_b: Series) -> Bool {
  is_same_step(a, in_a.sealed, b, in_b.sealed)
    and is_same_step(a, in_a.draft?.step, b, in_b.draft?.step)
    and in_a.draft?.saved_elements == in_b.draft?.saved_elements
    and in_a.abandoned == in_b.abandoned
}

spec fn is_same_step(a: State, in_a: Step?, b: State, in_b: Step?) -> Bool {
  match (in_a, in_b) {
    (some(x), some(y)) => x.version == y.version
      and x.members == y.members
      and every at in 0..x.members.size { is_same_matrix(a, x.matrix_at(at), b, y.matrix_at(at)) }
    (none, none) => true
    else => false
  }
}

spec fn is_same_matrix(a: State, x: StepMatrix, b: State, y: StepMatrix) -> Bool {
  x.version == y.version and x.matrix == y.matrix and every piece: Piece {
    a.file_of(x.id, piece)?.fingerprint == b.file_of(y.id, piece)?.fingerprint
  }
}

// ## What others do

proof fn looks_unchanged(owner: Text, before: State, after: State) {
  require every name: Name { after.leaves_alone(before, (owner, name)) }

  claim look_the_same(owner, before, after)
}

// **Neither another owner nor the sweeper can change what an owner has.**
pub fn others_change_nothing(edit state: State, owner: Text, change: Change) -> ProofOnly<Bool>
    fails nothing {
  claim if (old state).is_valid() { result }

  match change {
    :begin(key, _, _, _) | :add_piece(key, _) | :abandon(key, _) | :drop(key) => if key.0 == owner {
      return proof_only(true)
    }
    :sweep(_, _) => {}
  }

  spec before = state
  change.apply_to(edit state) catch _ { return proof_only(true) }  // The store discards its edits.
  proof if before.is_valid() { looks_unchanged(owner, before, state) }
  proof_only(look_the_same(owner, before, state))
}

// ## Replies

type Outcome =
  | replied(Reply)
  | reads(Matrix)
  | saves(Piece, List<Size>, is_repeat: Bool)
  | writes
  | refused(Rejection)

// What a request gets from the state, before it changes that or uses a file.
fn Session.outcome(self, state: State, request: Request, body: [u8]) -> Outcome fails nothing {
  match request {
    :status(target) => Outcome.replied(:words(@status(state, target)))
    :missing(target, from) => :replied(@missing(state, target, from))
    :latest(name) => :replied(:words(@latest(state, name)))
    :share(target, deal, worker) => :replied(:words(@share(state, target, deal, worker)))
    :get(target, _, _) => :reads(@find_sealed(state, target).matrix)
    :put(target, address, _) => match @plan_upload(state, target, address, body) {
      some(upload) => :saves(upload.file.piece, upload.column_sizes, upload.is_repeat)
      none => :replied(:done)
    }
    :begin(_, _, _) | :abandon(_, _) | :drop(_) => :writes
  } catch reason {
    :refused(reason)
  }
}

proof fn lists_the_same(
  a: State,
  in_a: StepMatrix,
  b: State,
  in_b: StepMatrix,
  from: PieceAddress,
  end: Int,
) {
  require is_same_matrix(a, in_a, b, in_b)
  decreases max(end - from.number, 0)

  claim first_unsent(a, in_a, from, end) == first_unsent(b, in_b, from, end)

  if end > from.number { lists_the_same(a, in_a, b, in_b, from, end - 1) }
}

// **A reply or a refusal depends only on what its owner has.**
pub proof fn replies_are_the_same(
  session: Session,
  a: State,
  b: State,
  request: Request,
  body: [u8],
) {
  require look_the_same(session.owner, a, b)

  claim session.outcome(a, request, body) == session.outcome(b, request, body)

  if request is :missing(target, from)
      and session.find(a, target) returns in_a
      and session.find(b, target) returns in_b
      and in_a.matrix.layout.has_worker(from.worker) {
    lists_the_same(a, in_a, b, in_b, from, in_a.matrix.layout.piece_count(from.worker))
  }
}

// ## Writes

// **A BEGIN is refused in both or in neither,** and they go on looking the same. This leaves out
// the quota, which `State.begin` has a claim about.
pub fn begins_are_the_same(
  edit a: State,
  edit b: State,
  key: SeriesKey,
  version: Version,
  members: Members,
  quota: Gibibytes,
) -> ProofOnly<Bool> fails nothing {
  claim if (old a).is_valid() and (old b).is_valid() and look_the_same(key.0, old a, old b) {
    result
  }

  change = Change.begin(key, version, members, quota)
  in_a = change.refusal(edit a)
  in_b = change.refusal(edit b)
  if in_a == :full or in_b == :full { return proof_only(true) }
  proof_only(in_a == in_b and (in_a is not none or look_the_same(key.0, a, b)))
}

// **An ABANDON gets the same reply in both,** and they go on looking the same.
pub fn abandons_are_the_same(
  edit a: State,
  edit b: State,
  key: SeriesKey,
  version: Version,
) -> ProofOnly<Bool> fails nothing {
  claim if look_the_same(key.0, old a, old b) { result }

  change = Change.abandon(key, version)
  in_a = change.refusal(edit a)
  in_b = change.refusal(edit b)
  proof_only(in_a == in_b and look_the_same(key.0, a, b))
}
