// The route by which CI uploads a run.
import codec
import error
import json
import sha256
import server/attachments { File }
import server/http { Request, Response, SignedIn }
import server/private_rows { Private }
import server/rules
import server/saved_state { Tx }
import server/verbs { Verbs }
import ./access { Pass }
import ./comparing
import ./freeing
import ./main_line { Baseline }
import ./open_uploads
import ./runs
import ./state { Batch, Run, Snapshot, State, TeamName, database, is_within_quota }
import ./upload_form { Upload, max_upload_bytes }
import ./upload_turns { files_per_batch, upload_time_limit }

pub fn add_routes(edit router: http.Router<Text>) {
  options = http.Options {
    ..access.keys_only,
    max_body: max_upload_bytes,
    stream_body: true,
    memory: 4 * max_upload_bytes,
    cpu: 30s,  // On a stream, this is for all the work after the body has been read.
    time_limit: upload_time_limit,
  }

  router.with(options, group => group.write_stream("POST /teams/:team/runs", receive))
  router.background(open_uploads.discard_abandoned_batches)
}

fn receive(caller: SignedIn<Text>, edit out: http.Stream, request: Request, team: TeamName) {
  accounts = database.members()
  database.read(request, state => _ = access.admit(state, accounts, caller, team, :upload))

  response = open_uploads.with_id(upload_id => {
    var staged = Staged { upload_id }
    upload_turns.with_upload(caller, edit out, request, team, sent => {
      save_upload(caller, request, team, sent, edit staged)
    })
  })

  out.send(response)
}

fn save_upload(
  caller: SignedIn<Text>,
  request: Request,
  team: Str,
  sent: Upload,
  edit staged: Staged,
) -> Response {
  // This only goes around again if the last run that had one of the upload's contents is deleted
  // meanwhile, and then it only stores what went missing.
  loop {
    accounts = database.members()
    plan = database.read(request, state => {
      plan_upload(state, access.admit(state, accounts, caller, team, :upload), sent, staged)
    })

    if not plan.outputs_to_store.is_empty() { freeing.fail_if_waiting(caller, team) }
    for batch in plan.outputs_to_store.chunks(files_per_batch) {
      contents = batch.map(at => sent.outputs[at].bytes[..])
      (batch_id, files) = upload_turns.with_files_for_batch(
        caller,
        team,
        () => stage(caller, team, staged.upload_id, contents),
      )
      staged.batch_ids.push(batch_id)
      for file in files { staged.files[file.sha256] = file }
    }

    match try_saving(caller, team, sent, plan, staged) {
      :saved(response) => return response
      :history_is_gone => fail unknown_merge_base()
      :content_is_gone => {}
    }
  }
}

// The files that an upload has stored so far, by hash, and the batches that keep them.
data Staged { upload_id: Text, files: Map<Text, File> = Map(), batch_ids: List<Text> = [] }

type Attempt = saved(Response) | history_is_gone | content_is_gone

fn try_saving(
  caller: SignedIn<Text>,
  team: Str,
  sent: Upload,
  plan: Plan,
  staged: Staged,
) -> Attempt {
  database.change(rules.caller(caller), (state, tx) => {
    pass = access.admit_writer(state, tx, caller, team, :upload)
    var files = plan.shared_files_now(state, pass) else return Attempt.content_is_gone
    for hash, file in staged.files { files[hash] = file }
    for batch_id in staged.batch_ids { state.staged.remove(batch_id) }

    if not state.main_lines.knows(team, sent.merge_base) { return Attempt.history_is_gone }
    baseline = state.main_lines.baseline_for(team, sent.merge_base)
    run = Run {
      commit: sent.commit,
      merge_base: sent.merge_base,
      baseline,
      fingerprint: fingerprint_of(sent, baseline),
      uploaded_at: tx.now,
    }

    // A client that got no reply sends the same upload again.
    if state.runs.find(it => it.fingerprint, (team, run.fingerprint)) is some(((_, id), earlier)) {
      return Attempt.saved(http.json_of(200, runs.view(team, id, pass.open(earlier))))
    }

    id = tx.new_id()
    save_run(edit state, edit tx, pass, id, run, sent, files)
    Attempt.saved(http.json_of(201, runs.view(team, id, run)))
  })
}

fn unknown_merge_base() -> error.Error {
  error.conflict("send the main line's history first", code: "unknown_merge_base")
}

// Stores some files, and returns them with the id of a row that keeps them until their run is
// saved. If another upload has stored one of the contents meanwhile, the row keeps that file in
// place of the new one, which is deleted.
fn stage(
  caller: SignedIn<Text>,
  team: Str,
  upload_id: Str,
  contents: [[u8]],
) -> (Text, List<File>) {
  folder = database.upload_folder()
  attachments.create_many(
    rules.caller(caller),
    team,
    folder,
    contents,
    database,
    (state, tx, new_files) => {
      pass = access.admit_writer(state, tx, caller, team, :upload)
      files = new_files.map(file => find_file(state, pass, file.sha256) else file)
      id = tx.new_id()
      state.staged.insert(id, Batch { files, team, upload_id })
      (id, files)
    },
  )
}

// What's worked out before the change begins, since all other writers wait for that.
//
// Most snapshots are the same from run to run, so a team stores each content once. `shared_files`
// has those that it has already, by hash, which were found in `source_runs`. `outputs_to_store` has
// the position of one output for each of the rest that isn't staged yet.
data Plan {
  shared_files: Map<Text, File> = Map(),
  source_runs: Set<Text> = Set(),
  outputs_to_store: List<Int> = [],
}

fn plan_upload(state: State, pass: Pass, upload: Upload, staged: Staged) -> Plan {
  if not state.main_lines.knows(pass.team(), upload.merge_base) { fail unknown_merge_base() }

  var plan = Plan {}, seen = Set.of(staged.files.keys())
  for at, output in upload.outputs {
    if seen.has(output.sha256) { continue }
    seen.add(output.sha256)

    match find_content(state, pass, output.sha256) {
      some((run_id, file)) => {
        plan.shared_files[output.sha256] = file
        plan.source_runs.add(run_id)
      }
      none => plan.outputs_to_store.push(at)
    }
  }

  plan
}

// If a source has been deleted, other runs usually have its contents too. Returns none if not.
fn Plan.shared_files_now(self, state: State, pass: Pass) -> Map<Text, File>? {
  if @source_runs.all(id => state.runs.has((pass.team(), id))) { return @shared_files }

  var files = Map<Text, File>()
  for hash, _ in @shared_files { files[hash] = (try find_content(state, pass, hash)).1 }
  files
}

// Returns the team's newest run that has this content, and its file. An older release may have
// stored several copies. Since new runs all take the newest, the others go with their own runs.
fn find_content(state: State, pass: Pass, hash: Str) -> (Text, File)? {
  alike = state.snapshots.all_with_key(it => it.content, (pass.team(), hash))
  ((_, run_id, _), snapshot) = try alike.reversed().limit(1).to_list().first()
  (run_id, pass.open(snapshot).file)
}

// Returns the file with this content that one of the team's runs or uploads has.
fn find_file(state: State, pass: Pass, hash: Str) -> File? {
  if find_content(state, pass, hash) is some((_, file)) { return file }
  batches = state.staged.all_with_key(it => it.content, (pass.team(), hash)).limit(1).values()
  batches.first()?.files.first_where(file => file.sha256 == hash)
}

// Two uploads have the same fingerprint if they would get the same report.
fn fingerprint_of(upload: Upload, baseline: Baseline?) -> Text {
  var parts: List<Text> = [upload.commit, upload.merge_base, baseline?.run_id else ""]
  for output in upload.outputs { parts.extend([output.name, output.sha256]) }
  codec.hex(sha256.sha256(json.encode(parts)))
}

fn save_run(
  edit state: State,
  edit tx: Tx,
  pass: Pass,
  id: Str,
  run: Run,
  upload: Upload,
  files: Map<Text, File>,
) {
  team = pass.team()
  for output in upload.outputs {
    invariant every key: (Text, Text, Text) {
      identical(state.snapshots.row(key), (old state).snapshots.row(key))
        or (key.0 == team and key.1 == id and (old state).snapshots.row(key) is none)
    }

    file = files.get(output.sha256) else panic("each content was stored, now or earlier")
    snapshot = Snapshot { file, format: output.format }
    state.snapshots.insert((team, id, output.name), Private(team, snapshot))
  }

  state.runs.insert((team, id), Private(team, run))
  if not is_within_quota(state.runs.count_under(team), state.snapshots.count_under(team)) {
    fail error.forbidden("delete some of the team's old runs", code: "over_quota")
  }

  comparing.schedule(state, edit tx, pass, id)
}
