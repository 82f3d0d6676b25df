// The route by which CI uploads a run.
import codec
import error
import json
import sha256
import server/attachments { File }
import server/http { Request, Response, SignedIn }
import server/jobs
import server/private_rows { Private }
import server/rules
import server/saved_state { Tx }
import server/verbs { Verbs }
import ./access { Pass }
import ./comparing
import ./main_line { Baseline }
import ./runs
import ./state { Batch, Run, Snapshot, State, TeamName, database, is_within_quota }
import ./upload_form { Upload, max_upload_bytes }
import ./upload_turns { files_per_batch, upload_time_limit }

pub fn add_routes(edit router: http.Router<Text>) {
  options = http.Options {
    ..access.keys_only,
    max_body: max_upload_bytes,
    stream_body: true,
    memory: 4 * max_upload_bytes,
    cpu: 30s,  // On a stream, this is for all the work after the body has been read.
    time_limit: upload_time_limit,
  }

  router.with(options, group => group.write_stream("POST /teams/:team/runs", receive))
  router.background(
    () => jobs.when_due(database, state => state.staged.times(it => it.abandoned), discard_batch)
  )
}

fn receive(caller: SignedIn<Text>, edit out: http.Stream, request: Request, team: TeamName) {
  accounts = database.members()
  database.read(request, state => _ = access.admit(state, accounts, caller, team, :upload))

  response = upload_turns.with_upload(edit out, request, team, sent => {
    save_upload(caller, request, team, sent)
  })

  out.send(response)
}

fn save_upload(caller: SignedIn<Text>, request: Request, team: Str, sent: Upload) -> Response {
  // This only goes around again if the baseline changes meanwhile, or a run that the plan shares
  // files with is deleted.
  loop {
    if try_saving(caller, request, team, sent) is some(response) { return response }
  }
}

// Returns none if its plan went out of date.
fn try_saving(caller: SignedIn<Text>, request: Request, team: Str, sent: Upload) -> Response? {
  accounts = database.members()
  plan = database.read(request, state => {
    plan_upload(state, access.admit(state, accounts, caller, team, :upload), sent)
  })

  var files = copy plan.stored_files, batch_ids = List<Text>()
  for batch in plan.outputs_to_store.chunks(files_per_batch) {
    contents = batch.map(at => sent.outputs[at].bytes[..])
    (batch_id, new_files) = upload_turns.with_files_for_batch(() => stage(caller, team, contents))
    batch_ids.push(batch_id)
    for file in new_files { files[file.sha256] = file }
  }

  database.change(rules.caller(caller), (state, tx) => {
    pass = access.admit_writer(state, tx, caller, team, :upload)
    for batch_id in batch_ids { state.staged.remove(batch_id) }

    // A client that got no reply sends the same upload again.
    if state.runs.find(it => it.fingerprint, (team, plan.fingerprint)) is some(((_, id), earlier)) {
      return some(http.json_of(200, runs.view(team, id, pass.open(earlier))))
    }

    if not plan.is_up_to_date(state, team, sent) { return none }

    id = tx.new_id()
    run = save_run(edit state, edit tx, pass, id, sent, plan, files)
    some(http.json_of(201, runs.view(team, id, run)))
  })
}

// Stores some files, and returns them with the id of a row that keeps them until their run is
// saved.
fn stage(caller: SignedIn<Text>, team: Str, contents: [[u8]]) -> (Text, List<File>) {
  folder = database.upload_folder()
  attachments.create_many(
    rules.caller(caller),
    team,
    folder,
    contents,
    database,
    (state, tx, files) => {
      id = tx.new_id()
      state.staged.insert(id, Batch { files, abandoned_at: tx.now + upload_time_limit * 2 })
      (id, copy files)
    },
  )
}

fn discard_batch(edit state: State, edit _tx: Tx, id: Str) { state.staged.remove(id) }

// What's worked out before the change begins, since all other writers wait for that.
//
// Most snapshots are the same from run to run, so a team stores each content once. `stored_files`
// has those that it has already, by hash, which were found in `source_runs`. `outputs_to_store` has
// the position of one output for each of the rest.
data Plan {
  baseline: Baseline?,
  fingerprint: Text,
  stored_files: Map<Text, File>,
  source_runs: Set<Text>,
  outputs_to_store: List<Int>,
}

fn Plan.is_up_to_date(self, state: State, team: Str, upload: Upload) -> Bool {
  state.main_lines.knows(team, upload.merge_base)
    and state.main_lines.baseline_for(team, upload.merge_base) == @baseline
    and @source_runs.all(id => state.runs.has((team, id)))
}

fn plan_upload(state: State, pass: Pass, upload: Upload) -> Plan {
  if not state.main_lines.knows(pass.team(), upload.merge_base) {
    fail error.conflict("send the main line's history first", code: "unknown_merge_base")
  }

  var stored_files = Map<Text, File>(), source_runs = Set<Text>()
  var outputs_to_store = List<Int>(), seen = Set<Text>()
  for at, output in upload.outputs {
    if seen.has(output.sha256) { continue }
    seen.add(output.sha256)

    alike = state.snapshots.all_with_key(it => it.content, (pass.team(), output.sha256))
    match alike.limit(1).to_list().first() {
      some(((_, run_id, _), snapshot)) => {
        stored_files[output.sha256] = pass.open(snapshot).file
        source_runs.add(run_id)
      }
      none => outputs_to_store.push(at)
    }
  }

  baseline = state.main_lines.baseline_for(pass.team(), upload.merge_base)
  Plan {
    baseline,
    fingerprint: fingerprint_of(upload, baseline),
    stored_files,
    source_runs,
    outputs_to_store,
  }
}

// Two uploads have the same fingerprint if they would get the same report.
fn fingerprint_of(upload: Upload, baseline: Baseline?) -> Text {
  var parts: List<Text> = [upload.commit, upload.merge_base, baseline?.run_id else ""]
  for output in upload.outputs { parts.extend([output.name, output.sha256]) }
  codec.hex(sha256.sha256(json.encode(parts)))
}

fn save_run(
  edit state: State,
  edit tx: Tx,
  pass: Pass,
  id: Str,
  upload: Upload,
  plan: Plan,
  files: Map<Text, File>,
) -> Run {
  team = pass.team()
  for output in upload.outputs {
    invariant every key: (Text, Text, Text) {
      identical(state.snapshots.row(key), (old state).snapshots.row(key))
        or (key.0 == team and key.1 == id and (old state).snapshots.row(key) is none)
    }

    file = files.get(output.sha256) else panic("each content was stored, now or earlier")
    snapshot = Snapshot { file, format: output.format }
    state.snapshots.insert((team, id, output.name), Private(team, snapshot))
  }

  run = Run {
    commit: upload.commit,
    merge_base: upload.merge_base,
    baseline: plan.baseline,
    fingerprint: plan.fingerprint,
    uploaded_at: tx.now,
  }

  state.runs.insert((team, id), Private(team, run))
  if not is_within_quota(state.runs.count_under(team), state.snapshots.count_under(team)) {
    fail error.forbidden("delete some of the team's old runs", code: "over_quota")
  }

  comparing.schedule(state, edit tx, pass, id)
  run
}
