// What counts against a team's quotas, which is the files that are stored for it.
import tasks
import server/attachments
import server/scenarios {
  Reply, becomes_true, power_loss, kill, start, count_files_containing, set_disk_fault, wait,
}
import ./upload_turns { files_per_batch }
import ./scenes {
  TestTeam, listed, new_team, report_of, send_history, send_run, upload, with_new_key, with_quotas,
  with_server,
}

with scenarios

// Each content has 16 bytes.
fn new_files(run: Str, count: Int) -> List<(Text, Text)> {
  List.filled_by(count, at => ("{at}", "content {run}-{at}".pad_end(16)))
}

test "a refused upload gives back its room, even if the server is killed" {
  (quotas, refusal) = each(
    (attachments.Options { max_files_per_owner: 300 }, "too_many_files"),
    (attachments.Options { max_bytes_per_owner: 300 * 16 }, "over_quota"),
  )

  with_quotas(quotas, () => {
    web = new_team("web")
    _ = send_history(web, "m1")
    for run in ["a", "b"] {
      _ = report_of(web, upload(web, run, "m1", new_files(run, 100)))
    }

    expect send_run(web, "l", "m1", new_files("l", 120)).text_at("error") == refusal
    if each(false, true) {
      kill()
      start([])
    }

    wait(30s)
    _ = upload(web, "s", "m1", new_files("s", 10))
    expect scenes.prune(web, 2) == 1
    wait(30s)
    _ = upload(web, "l", "m1", new_files("l", 120))
    expect count_files_containing("content ") == 230
  })
}

// Contents come in groups, which don't fit in one batch.
const group_size = files_per_batch + 3

type Side = web | app
type Delay = Int where 0 <= it < 8

// There are two commits, so an upload may be the same as another, and save no run.
data Sent { side: Side, is_other_commit: Bool, groups: [Bool; 3], delay: Delay }

fn files_in(group: Int) -> List<(Text, Text)> {
  List.filled_by(group_size, at => ("{group}-{at}", "group {group}, content {at}"))
}

fn send(teams: [TestTeam], sent: Sent) -> Reply {
  wait(100ms * sent.delay)
  files = [0, 1, 2].filter(group => sent.groups[group]).flat_map(files_in)
  send_run(teams[Int(sent.side)], "b-{sent.is_other_commit}", "m1", files)
}

// Each team has one file for each content of its runs, and no others.
fn expect_only_kept_contents(teams: [TestTeam]) {
  for group in 0..3 {
    var teams_with_it = 0
    for team in teams {
      with_it =
        listed(team).filter(run => { team.ci.get("{run}/snapshot?name={group}-0").status() != 404 })

      if not with_it.is_empty() { teams_with_it += 1 }
      for run in with_it {
        for (name, contents) in files_in(group) {
          expect team.ci.get("{run}/snapshot?name={name}").body == contents
        }
      }
    }

    expect count_files_containing("group {group},") == teams_with_it * group_size
  }
}

// What happens while a round's uploads are under way.
type Event = nothing | prune | revoke_key | forget_history | fill_disk | kill | power_loss

fn cause(event: Event, web: TestTeam) {
  match event {
    :nothing => {}
    :prune => _ = scenes.prune(web, 0)
    :revoke_key => {
      keys = web.owner.get("/teams/web/keys")
      expect web.owner.delete("/teams/web/keys/{keys.text_at("keys.0.id")}").status() == 204
    }
    :forget_history => {
      expect web.owner.delete("/teams/web/main-line").status() == 204
    }
    :fill_disk => set_disk_fault(:full, optional: true)
    :kill => kill()
    :power_loss => power_loss()
  }
}

test "once uploads have ended, a team stores just the distinct contents of its runs" (
  rounds: [([Sent; 4], Event, Delay); 3],
) {
  set_time_limit(3m)
  with_server(() => {
    var teams = [new_team("web"), new_team("app")]
    for (uploads, event, delay) in rounds {
      for team in teams { expect send_history(team, "m1").status() == 204 }
      set_disk_fault(:slow(10ms), optional: true)
      (replies, _) = tasks.all(
        () => tasks.map(uploads, sent => send(teams, sent)),
        () => {
          // By then a batch has been staged, if there's that much to store.
          enough = count_files_containing("group ") + files_per_batch + 1 + 5 * delay
          _ = becomes_true(3s, () => count_files_containing("group ") >= enough)
          cause(event, teams[0])
        },
      )

      if event is :nothing | :prune { expect replies.all(reply => reply.status() is 200 | 201) }

      set_disk_fault(:ok)
      if event is :kill | :power_loss { start([]) }
      if event is :revoke_key {
        teams[0] = with_new_key("/teams/web", teams[0].owner, "web-ci")
      }

      wait(30s)
      expect_only_kept_contents(teams)
    }
  })
}
