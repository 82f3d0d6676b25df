// The route by which CI uploads a run. An upload takes these steps:
//
// 1. Its body arrives, and is parsed once it has a turn in memory (upload_turns.stet).
// 2. Its contents are looked for among those that the team has (upload_plan.stet).
// 3. The rest are stored, in batches that are staged until there's a run (staging.stet).
// 4. One change saves the run, which takes those files over (upload_saving.stet).
//
// Deleting a run can send an upload back in two ways, and each has its loop below.
import error
import file_changes { Spool }
import server/http { Request, Response, SignedIn }
import server/verbs { Verbs }
import ./access
import ./freeing { HasToWait }
import ./staging { Staged }
import ./state { TeamName, database }
import ./upload_form { Upload, max_upload_bytes }
import ./upload_plan
import ./upload_saving
import ./upload_turns { upload_time_limit }

pub fn add_routes(edit router: http.Router<Text>) {
  options = http.Options {
    ..access.keys_only,
    max_body: max_upload_bytes,
    stream_body: true,
    memory: 4 * max_upload_bytes,
    cpu: 30s,  // On a stream, this is for all the work after the body has been read.
    time_limit: upload_time_limit,
  }

  router.with(options, group => group.write_stream("POST /teams/:team/runs", receive))
  router.background(staging.discard_abandoned_batches)
}

fn receive(caller: SignedIn<Text>, edit out: http.Stream, request: Request, team: TeamName) {
  accounts = database.members()
  database.read(request, state => _ = access.admit(state, accounts, caller, team, :upload))

  // `staged` is outside both loops, so that going back never stores a staged file again.
  response = staging.with_staged(staged => {
    upload_turns.with_body(edit out, request, team, body => {
      save_in_turn(caller, request, team, edit body, edit staged)
    })
  })

  out.send(response)
}

// Goes back to step 1 if the team's deleted files have to be freed first. That can take many
// seconds, so the upload gives up its turn in memory meanwhile, and is then parsed again.
fn save_in_turn(
  caller: SignedIn<Text>,
  request: Request,
  team: Str,
  edit body: Spool,
  edit staged: Staged,
) -> Response {
  loop {
    {
      return upload_turns.with_parsed(request, edit body, sent => {
        store_and_save(caller, request, team, sent, edit staged)
      })
    } catch HasToWait(_) {
      // Failing would make this a 500 once a batch is staged, though no run has been saved.
      freeing.wait(caller, team) catch failure { return http.coded_errors(request, failure) }
    }
  }
}

// Goes back to step 2 if the last run that had one of the upload's contents has just been deleted.
// It keeps its turn in memory, and only stores what went missing.
fn store_and_save(
  caller: SignedIn<Text>,
  request: Request,
  team: Str,
  sent: Upload,
  edit staged: Staged,
) -> Response {
  loop {
    accounts = database.members()
    plan = database.read(request, state => {
      pass = access.admit(state, accounts, caller, team, :upload)
      if not state.main_lines.knows(team, sent.merge_base) { fail unknown_merge_base() }
      upload_plan.make(state, pass, sent, staged)
    })

    staged.store(caller, team, plan.outputs_to_store.map(at => sent.outputs[at].bytes[..]))

    match upload_saving.try_saving(caller, team, sent, plan, staged) {
      :saved(response) => return response
      :history_is_gone => fail unknown_merge_base()
      :content_is_gone => continue
    }
  }
}

fn unknown_merge_base() -> error.Error {
  error.conflict("send the main line's history first", code: "unknown_merge_base")
}
